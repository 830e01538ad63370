.bridge { container-type: inline-size }

.balance {
  display: flex;
  align-items: center;
  gap: 0.45rem;
  padding: 0.3rem 0.75rem;
  border-radius: 1rem;
  background: var(--success-soft);
  color: var(--success);
  font-size: 0.8rem;
  font-weight: 600;
}

.steps { display: grid; grid-auto-flow: column; grid-auto-columns: minmax(0, 1fr); margin: 0 -0.5rem -0.5rem }

.step { display: grid; grid-template-columns: 100%; gap: 0; padding: 0.5rem 0; border-radius: 0.6rem; text-align: center }
.level { --kind: var(--level) }
button.step:hover { background: color-mix(in srgb, var(--kind) 8%, transparent) }
button.step[aria-pressed="true"] {
  background: color-mix(in srgb, var(--kind) 12%, transparent);
  box-shadow: inset 0 0 0 1.5px var(--kind);
}

.name { margin-top: 0.5rem; font-size: 0.8rem }
/* Amounts shrink until the longest fits its step. */
.amount { font-size: min(clamp(0.78rem, 1.65cqi, 1.05rem), 180cqi / var(--steps) / var(--longest)); white-space: nowrap }
small { color: var(--muted-foreground); font-size: 0.72rem }

/* A track draws its bar before it, and after it the line that leads to the next bar. */
.track {
  --low: min(var(--from), var(--to));
  --length: max(1px, var(--from) - var(--to), var(--to) - var(--from));
  position: relative;
  height: 8.5rem;
  transition: --from var(--glide), --to var(--glide);
  border-bottom: 1px solid var(--border);
}
.track::before, .track::after { content: ""; position: absolute }
.track::before { inset: auto 20% var(--low); height: var(--length); border-radius: 3px; background: var(--kind) }
.track::after { inset: auto -20% var(--to) 80%; border-top: 1px dotted var(--input) }
.step:last-child .track::after { display: none }
.has-choice [aria-pressed="false"] .track::before { opacity: 0.4 }

@container (width < 46rem) {
  .steps { grid-auto-flow: row }
  .step { grid-template-columns: 6.2rem 1fr max(6.4rem, var(--longest) * 0.48rem); align-items: center; padding: 0.3rem 0.5rem; text-align: start }
  .name { grid-area: 1 / 1; margin: 0 }
  small { grid-area: 2 / 1 }
  .amount { grid-area: 1 / 3 / 3; font-size: 0.85rem; text-align: end }
  .track { grid-area: 1 / 2 / 3; height: 1.4rem; border: 0 }
  .track::before { inset: 0 auto 0 var(--low); width: var(--length); height: auto }
  .track::after { display: none }
}
