details { margin: 0; padding: 0; border: 0; border-top: 1px solid var(--border) }
summary { padding: 0.6rem 0 0; font: 700 1rem var(--font-heading) }
p { margin: 0.35rem 0 0; font-size: 0.85rem; color: var(--muted-foreground) }

dl { display: grid; grid-template-columns: auto 1fr; gap: 0.2rem 0.75rem; margin: 0.5rem 0 0; font-size: 0.85rem }
dd { margin: 0; color: var(--muted-foreground) }
dt { display: flex; align-items: start; gap: 0.25rem }
code { background: var(--accent); font-size: 0.75rem; white-space: pre; color: var(--foreground) }
