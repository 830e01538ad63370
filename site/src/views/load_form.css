.loading { width: 50rem }
.asking { max-width: 50rem }
h1 { margin: 0; font-family: var(--font-heading); font-size: 1.6rem }

.load { display: grid; grid-template-columns: minmax(0, 1fr); gap: 1rem; max-width: none }

.zone {
  display: flex;
  flex-wrap: wrap;
  align-items: center;
  gap: 0.5rem 0.75rem;
  padding: 1rem;
  border: 1.5px dashed var(--input);
  border-radius: 0.6rem;
  overflow-wrap: anywhere;
}

.closing { display: flex; flex-wrap: wrap; align-items: end; gap: 0.5rem 0.75rem }
.closing .note { flex: 1 10rem; margin: 0 0 0.5rem }

.refusal { display: block; font-size: 0.85rem; overflow-wrap: anywhere }
.refusal p { margin: 0 }
.refusal ul { margin: 0.4rem 0; padding-left: 1.1rem }

.form { padding-top: 0.9rem; border-top: 1px solid var(--border); color: var(--muted-foreground); font-size: 0.8rem }
.form p { margin: 0 }
dl { display: grid; grid-template-columns: auto 1fr; gap: 0.3rem 1rem; margin: 0.75rem 0 }
dt { color: var(--foreground); font-size: inherit; font-weight: 600 }
dt small { color: var(--muted-foreground); font-weight: 400 }
dd { margin: 0 }
