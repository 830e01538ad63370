.causes { columns: 17rem; column-gap: 2.25rem }
section { padding-bottom: 1.5rem; break-inside: avoid }

h3, li { display: flex; justify-content: space-between; gap: 1rem }
h3 { margin: 0; padding-bottom: 0.4rem; border-bottom: 1px solid var(--border); font-size: 0.95rem }
ul { margin: 0; padding: 0 }
li {
  margin: 0;
  padding-block: 0.5rem 0.4rem;
  background: linear-gradient(var(--kind) 0 0) bottom left / max(1px, var(--filled)) 4px no-repeat;
  font-size: 0.85rem;
}
li span { overflow-wrap: anywhere }
.cents { white-space: nowrap }
small { color: var(--muted-foreground) }
