.app { display: grid; grid-template: auto minmax(0, 1fr) / minmax(0, 1fr); height: 100dvh }

.top {
  display: flex;
  align-items: center;
  gap: 0.5rem;
  padding: 0.5rem 1rem;
  border-bottom: 1px solid var(--border);
  background: var(--sidebar);
}

h1 { margin: 0 auto 0 0; font-size: 1.2rem; white-space: nowrap }
h1 span { font-weight: 400; font-style: italic; color: var(--muted-foreground) }

.logo { flex: none; width: 1.75rem; height: 1.75rem }

@media (max-width: 760px) {
  .app { height: auto }
  .top { gap: 0.25rem }
  h1 { margin-left: 0.25rem; font-size: 1rem; line-height: 1; white-space: normal }
  h1 span { display: none }
}
