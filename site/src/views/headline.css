.headline { display: grid; grid-template-columns: 1fr auto; align-items: center; gap: 0.3rem 1rem }

h1 { margin: 0; font-family: var(--font-heading); font-size: clamp(1.45rem, 2.3vw, 2.2rem); line-height: 1.15 }

.scope {
  display: flex;
  flex-wrap: wrap;
  grid-area: 2 / 1 / 3 / 3;
  align-items: center;
  gap: 0.3rem 0.5rem;
  min-height: 1.7rem;
  outline: none;
  overflow-wrap: anywhere;
  color: var(--muted-foreground);
  font-size: 0.875rem;
}

.choice {
  display: inline-flex;
  align-items: center;
  gap: 0.3rem;
  max-width: 100%;
  padding: 0.15rem 0.5rem 0.15rem 0.7rem;
  border-radius: 1rem;
  background: var(--primary);
  color: var(--primary-foreground);
  font-size: 0.8rem;
  overflow-wrap: anywhere;
}
