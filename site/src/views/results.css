.results { container: results / inline-size; display: flex; flex-direction: column; height: 100% }
.sheet { display: flex; flex: 1; flex-direction: column; min-height: 0; transition: opacity 0.2s }
.stale { opacity: 0.4 }

.stale-note { margin: 0; padding: 0.4rem 1.25rem; background: var(--warning-soft); font-size: 0.875rem }
.blank { margin: auto; padding: 3rem 2rem; color: var(--muted-foreground); text-align: center }

header {
  display: flex;
  flex-wrap: wrap;
  align-items: center;
  gap: 0.25rem 1.5rem;
  padding: 0.6rem 1.25rem;
  border-bottom: 1px solid var(--border);
}

header :global([role="tablist"]) { max-width: 100%; margin: 0 }
.sequence { margin: 0; font: 1.5rem var(--font-heading); font-variant-numeric: lining-nums; color: var(--primary-text) }

.findings {
  display: grid;
  flex: 1;
  grid-template: minmax(0, 1fr) / minmax(0, 1fr) clamp(18rem, 32%, 30rem);
  gap: 0;
  min-height: 0;
  margin: 0;
  padding: 0;
}

.paper {
  padding: 1rem 1.25rem 3rem;
  overflow-y: auto;
  background:
    linear-gradient(var(--rule) 1px, transparent 1px) 0 0 / 20px 20px local,
    linear-gradient(90deg, var(--rule) 1px, transparent 1px) 0 0 / 20px 20px local,
    var(--paper);
}

.paper:only-child { grid-column: 1 / -1 }

aside {
  display: flex;
  flex-direction: column;
  gap: 0.75rem;
  padding: 1rem;
  overflow-y: auto;
  border-left: 1px solid var(--border);
}

@container results (max-width: 640px) {
  .findings { display: block; overflow-y: auto }
  .paper { overflow: visible }
  aside { border-top: 1px solid var(--border); border-left: 0 }
  .sequence { font-size: 1.1rem }
}

@media (max-width: 760px) {
  .results { height: auto; border-top: 1px solid var(--border) }
  .findings { overflow: visible }
}
