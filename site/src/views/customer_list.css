.who { display: grid; justify-items: start; min-width: 9rem; max-width: 28rem; white-space: normal; overflow-wrap: anywhere }
.who button { padding: 0; font-weight: 600 }
.who small { color: var(--muted-foreground); font-size: 0.75rem; font-weight: 400 }
.kinds { display: flex; flex-wrap: wrap; gap: 0 0.75rem; font-size: 0.8rem }
