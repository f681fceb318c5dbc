.editor {
  --code-min-height: 13rem;
  --code-max-height: 50dvh;
  display: flex;
  flex-direction: column;
  gap: 0.75rem;
  height: 100%;
  padding: 1rem;
  overflow-y: auto;
  background: var(--sidebar);
}

.editor > :global(*) { flex: none }
.editor :global(.is-marked) { background: var(--highlighter); border-radius: 0 }

header { display: flex; align-items: baseline; justify-content: space-between; gap: 0.5rem }
h2 { margin: 0; font-size: 1.15rem }
small { color: var(--muted-foreground) }

.problem {
  margin: 0;
  padding: 0.5rem 0.75rem;
  border-left: 3px solid var(--destructive);
  background: var(--destructive-soft);
  overflow-wrap: anywhere;
}

@media (max-width: 760px) {
  .editor { --code-min-height: 8rem; height: auto }
}
