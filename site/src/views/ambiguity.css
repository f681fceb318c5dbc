.no-twins { display: flex; align-items: center; gap: 0.4rem; margin: 0 0 0.75rem; font-size: 0.85rem; color: var(--muted-foreground) }

.twins {
  margin-bottom: 1.25rem;
  padding: 0.9rem 1.1rem;
  border: 1px solid var(--warning-mark);
  border-radius: 8px;
  background: var(--warning-soft);
}

h2 { display: flex; flex-wrap: wrap; align-items: center; gap: 0.25rem 0.5rem; margin: 0 0 0.75rem; font-size: 1.15rem }
.object { max-width: 100%; padding: 0.1rem 0.25rem; border: 1px solid var(--border); border-radius: 6px; background: var(--card) }
.cards > li { flex: 1 1 auto; padding: 0.6rem }
small { margin-bottom: 0.3rem; color: var(--muted-foreground) }
.twins p { margin: 0.75rem 0 0 }
