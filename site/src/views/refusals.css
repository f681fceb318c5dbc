.refusal {
  max-width: 52rem;
  margin: 1rem auto;
  padding: 1.25rem 1.5rem;
  border: 1px solid var(--border);
  border-top: 4px solid var(--destructive);
  border-radius: 6px;
  background: var(--card);
}

h2 { margin: 0; font-size: 1.35rem }
p { margin: 0.75rem 0; line-height: 1.55; overflow-wrap: anywhere }
small { margin-bottom: 0.4rem; color: var(--muted-foreground) }

.cards > .and-so-on {
  align-content: center;
  width: 9.5rem;
  border-style: dashed;
  box-shadow: none;
  font: italic 1rem var(--font-heading);
  color: var(--muted-foreground);
  text-align: center;
}
