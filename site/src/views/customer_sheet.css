.customer { width: min(32rem, 100vw) }

h3 { display: flex; justify-content: space-between; margin: 1.5rem 0 0.4rem; font-size: 0.95rem }
.list { margin: 0 }
.events li > span { white-space: nowrap }
.note { margin: 0.4rem 0 0 var(--axis-width); text-align: center }

.life { display: flex; flex: none; align-items: end; justify-content: space-around; gap: min(2px, 30% / var(--months)); height: 8rem; margin-top: 1.25rem }
.life i { position: relative; flex: 1; max-width: 3rem; border-radius: 2px 2px 0 0; background: var(--kind) }
.life i:not(.kind-none) { min-height: 4px }
.kind-none { --kind: color-mix(in srgb, var(--level) 25%, var(--card)) }
