aside {
  --glow: #8fe0c8;
  position: sticky;
  top: 0;
  display: flex;
  flex-direction: column;
  gap: 1.1rem;
  height: 100dvh;
  padding: 1.4rem 1rem 1rem;
  overflow-y: auto;
  background: var(--rail);
  color: #eef5f2;
}

header { display: flex; align-items: center; gap: 0.65rem; padding-inline: 0.25rem }
header b { flex: 1; font: 700 1.1rem/1.1 var(--font-heading) }
header > :global(svg) { width: 1.8rem; height: 1.8rem; color: var(--glow) }
.fold { display: none }

.filters { display: flex; flex: 1; flex-direction: column; gap: 1.1rem }
section { display: grid; gap: 0.25rem }
h2 { color: #a9c0ba; font-size: 0.78rem; font-weight: 600 }
h2 { display: flex; align-items: baseline; justify-content: space-between; padding-inline: 0.25rem }
small { color: #a9c0ba; font-size: 0.72rem; font-weight: 400 }
aside :global(select) { width: 100%; min-width: 0; background-color: #1d332f; font-size: 0.82rem }

.presets, .ends { display: grid; grid-auto-flow: column; grid-auto-columns: 1fr; gap: 0.25rem }
.presets button { padding: 0.35rem 0; font-size: 0.82rem; text-align: center }

.plain { border-radius: 0.5rem; background: #ffffff0a }
.plain:hover { background: #ffffff1a }
.plain[aria-pressed="true"] { background: #8fe0c824; box-shadow: inset 0 0 0 1.5px var(--glow) }

.segment {
  display: grid;
  grid-template-columns: minmax(0, 1fr) minmax(6.2rem, auto);
  align-items: center;
  gap: 0 0.25rem;
  padding: 0.45rem 0.7rem;
  font-size: 0.85rem;
}
.segment .name { overflow-wrap: anywhere }
.segment b, .segment small { text-align: end }
.meter { height: 4px; border-radius: 2px; background: linear-gradient(90deg, var(--glow) var(--filled), #ffffff1f 0) }

@media (width < 56rem) {
  aside { position: static; height: auto; padding: 0.75rem }
  .fold { display: inline-flex }
  .filters:not(.unfolded) { display: none }
}

@media print {
  aside { display: none }
}
