.clauses[inert] { opacity: 0.4 }
h2 { margin: 0 0 0.4rem; font-size: 1rem }
ul { display: flex; flex-wrap: wrap; gap: 0.35rem; margin: 0; padding: 0; list-style: none }
li { max-width: 100%; margin: 0 }

li button {
  display: flex;
  align-items: center;
  gap: 0.4rem;
  padding: 0.2rem 0.55rem;
  border: 1px solid var(--border);
  border-radius: 6px;
  background: var(--card);
  text-align: left;
}

li button:hover { border-color: var(--clause) }
li button[aria-pressed="true"] { border-color: var(--clause); background: var(--highlighter) }
li code { padding: 0; border: 0; background: none; font-size: 0.8rem; white-space: normal; overflow-wrap: anywhere }
li code span { color: var(--muted-foreground) }
.swatch { flex: none; width: 0.65rem; height: 0.65rem; border-radius: 50%; background: var(--clause) }

.picked {
  display: flex;
  align-items: center;
  justify-content: space-between;
  gap: 0.5rem;
  min-height: 2.6rem;
  padding: 0.25rem 1.25rem;
  border-top: 1px solid var(--border);
  background: var(--sidebar);
  color: var(--muted-foreground);
}

.picked.active { position: sticky; bottom: 0; color: var(--foreground) }
.picked p { margin: 0; overflow-wrap: anywhere }
.picked code { background: var(--highlighter) }
