.method { display: grid; grid-template-columns: repeat(auto-fit, minmax(16rem, 1fr)); gap: 0 2.5rem }
dl { display: block; margin: 0 }
dt { color: inherit; font-size: 0.875rem; font-weight: 600 }
dd { margin: 0.1rem 0 0.85rem; color: var(--muted-foreground); font-size: 0.85rem }
