.toolbar { display: flex; flex-wrap: wrap; align-items: center; justify-content: space-between; gap: 0.5rem; margin-bottom: 1rem }
h2 { margin: 0; font-size: 1.15rem }

.shelf { display: grid; grid-template-columns: 4rem minmax(0, 1fr); gap: 0.5rem; margin-bottom: 1.25rem }
h3 { margin: 0; font-size: 1rem; line-height: 1.2 }
h3 small { display: block; font: 0.8rem var(--font-sans); color: var(--muted-foreground) }

@container results (max-width: 480px) {
  .shelf { grid-template-columns: minmax(0, 1fr) }
  h3 small { display: inline }
}
