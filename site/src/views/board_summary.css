.summary { width: 46rem }

.parts { columns: 17rem; column-gap: 2.5rem; margin-top: 1.25rem }
section { padding-bottom: 1.1rem; break-inside: avoid }
h3 { margin: 0 0 0.3rem; padding-bottom: 0.3rem; border-bottom: 1px solid var(--border); color: var(--primary-text); font-size: 0.9rem }
dl { display: block; margin: 0 }
dl div { display: flex; justify-content: space-between; gap: 1rem; padding-block: 0.15rem }
dt { color: inherit; font-size: inherit }
dd { margin: 0; font-weight: 600; white-space: nowrap }
footer { display: flex; flex-wrap: wrap; justify-content: end; gap: 0.5rem }

@media (width < 40rem) {
  .opener { grid-row: 3; justify-self: start }
}

@media print {
  /* The Close button is drawn by DialogHeader, so it takes :global. */
  .opener, .summary :global(button) { display: none }
}
