@import "stet/look";

@palette { color: #17695c; gray: warm }

:root {
  --font-heading: "Iowan Old Style", Charter, Georgia, "Liberation Serif", serif;
  --background: var(--card);
  --paper: light-dark(#f6f4ef, #121110);
  --rail: #142724;
  --level: light-dark(#27413d, #9db8b2);
  --glide: 350ms ease;
  --axis-width: 2.6rem;
  font-variant-numeric: tabular-nums;
  print-color-adjust: exact;
}

/* These are the ends of a waterfall's bar. Declaring their type lets them glide. */
@property --from { syntax: "<percentage>"; inherits: true; initial-value: 0% }
@property --to { syntax: "<percentage>"; inherits: true; initial-value: 0% }

@media (prefers-reduced-motion: reduce) {
  :root { --glide: 0s }
}

.dashboard { min-height: 100dvh; background: var(--paper) }

@media screen and (width >= 56rem) {
  .dashboard {
    display: grid;
    grid-template-columns: 16rem minmax(0, 1fr);
    background: linear-gradient(90deg, var(--rail) 16rem, var(--paper) 0);
  }
}

main {
  display: grid;
  grid-template-columns: minmax(0, 1fr);
  align-content: start;
  gap: 0.9rem;
  width: 100%;
  max-width: 90rem;
  margin-inline: auto;
  padding: 1.25rem 1.5rem 3rem;
}

.side-by-side { display: grid; gap: inherit }

@media (width >= 76rem) {
  .side-by-side { grid-template-columns: minmax(0, 7fr) minmax(0, 4fr) }
}

/* Each kind of movement has one color, wherever it's drawn. Gains are cool, and losses warm. */
.kind-new { --kind: light-dark(#13896f, #35c2a1) }
.kind-returned { --kind: light-dark(#86ad2c, #aed058) }
.kind-upgraded { --kind: light-dark(#3583c9, #62a9ea) }
.kind-transferred_in { --kind: light-dark(#7a63d2, #a392f0) }
.kind-transferred_out { --kind: light-dark(#b568bd, #d594dc) }
.kind-downgraded { --kind: light-dark(#e09524, #eeb04f) }
.kind-canceled { --kind: light-dark(#cf4440, #f0706b) }

/* A label with a dot in its color. */
.keyed { white-space: nowrap }
.keyed::before {
  content: "";
  display: inline-block;
  width: 0.5rem;
  height: 0.5rem;
  margin-right: 0.35rem;
  border-radius: 50%;
  background: var(--kind);
}

.panel {
  display: flex;
  flex-direction: column;
  gap: 0.85rem;
  min-width: 0;
  padding: 1.1rem 1.25rem 1.25rem;
  border: 1px solid var(--border);
  border-radius: 0.85rem;
  background: var(--card);
  break-inside: avoid;
}
.panel > header { display: flex; flex-wrap: wrap; align-items: start; justify-content: space-between; gap: 0.5rem 1rem }
.panel h2 { margin: 0; font-family: var(--font-heading); font-size: 1.25rem }
.panel hgroup p, .note { color: var(--muted-foreground); font-size: 0.8rem }

dialog { overflow-wrap: anywhere }
dialog header { display: flex; flex-wrap: nowrap; align-items: start; justify-content: space-between; gap: 1rem }
dialog h2 { font-family: var(--font-heading); font-size: 1.6rem }
dialog hgroup p { font-size: 0.85rem }

@media (width < 56rem) {
  main { padding: 1rem 0.75rem 2rem }
  .panel { padding-inline: 0.9rem }
}
