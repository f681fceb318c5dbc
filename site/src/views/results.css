.results { container: results / inline-size; position: relative; display: flex; flex-direction: column; height: 100% }
.sheet { display: flex; flex: 1; flex-direction: column; min-height: 0; transition: opacity 0.2s }

/* The delay keeps the preview from flickering at every key. */
.stale { opacity: 0.4; transition-delay: 0.5s }
.sides { display: none }

/* This floats, so that the pictures don't jump while a line is half typed. */
.stale-note {
  position: absolute;
  top: 5rem;
  left: 50%;
  z-index: 1;
  width: max-content;
  max-width: 90%;
  margin: 0;
  padding: 0.5rem 1rem;
  translate: -50%;
  border: 1px solid var(--warning-mark);
  border-radius: 6px;
  background: var(--warning-soft);
}

.blank { margin: auto; padding: 3rem 2rem; color: var(--muted-foreground); text-align: center }

header {
  display: flex;
  flex-wrap: wrap;
  align-items: center;
  gap: 0.25rem 1.5rem;
  padding: 0.6rem 1.25rem;
  border-bottom: 1px solid var(--border);
}

header :global([role="tablist"]) { max-width: 100%; margin: 0 }
.sequence { margin: 0; font: 1.5rem var(--font-heading); font-variant-numeric: lining-nums; color: var(--primary-text) }

.findings {
  display: grid;
  flex: 1;
  grid-template: minmax(0, 1fr) / minmax(0, 1fr) clamp(20rem, 32%, 30rem);
  gap: 0;
  min-height: 0;
  margin: 0;
  padding: 0;
}

.paper {
  grid-area: 1 / 1;
  padding: 1rem 1.25rem 3rem;
  overflow-y: auto;
  background:
    linear-gradient(var(--rule) 1px, transparent 1px) 0 0 / 20px 20px local,
    linear-gradient(90deg, var(--rule) 1px, transparent 1px) 0 0 / 20px 20px local,
    var(--paper);
}

.paper:only-child { grid-column: 1 / -1 }

.checks {
  display: grid;
  grid-template-columns: minmax(0, 1fr);
  gap: 0.4rem;
  margin-bottom: 0.9rem;
  padding: 0.5rem 0.75rem;
  border: 1px solid var(--border);
  border-radius: 8px;
  background: var(--sidebar);
}

aside {
  grid-area: 1 / 2;
  display: flex;
  flex-direction: column;
  gap: 0.75rem;
  padding: 1rem;
  overflow-y: auto;
  border-left: 1px solid var(--border);
}

@container results (max-width: 700px) {
  .findings { grid-template-columns: minmax(0, 1fr) }
  aside { grid-area: 1 / 1; border-left: 0 }
  .shows-pictures aside, .shows-counts aside + .paper { display: none }
  .sides { display: flex; flex: 1 0 100%; margin-top: 0.25rem }
  .sides button { flex: 1 }
  .sequence { font-size: 1.1rem }
}

@media (max-width: 760px) {
  .results { height: auto; min-height: 70dvh; border-top: 1px solid var(--border) }
  .paper { padding-inline: 1rem }
}
