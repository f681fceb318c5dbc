.toolbar { display: flex; flex-wrap: wrap; align-items: center; justify-content: space-between; gap: 0.5rem; margin-bottom: 1rem }
h2 { margin: 0; font-size: 1.15rem }

.shelf { display: grid; align-items: start; grid-template-columns: 4.5rem minmax(0, 1fr); gap: 0.5rem; margin-bottom: 1.25rem; scroll-margin-top: 1rem }
h3 { margin: 0; font-size: 1rem; line-height: 1.2 }
h3 small { display: block; font: 0.8rem var(--font-sans); color: var(--muted-foreground) }

h3 small.warning { color: var(--warning) }

/* An equals sign joins the constructions of one object. */
.cards > .twin { position: relative; border-color: var(--warning-mark) }

.repeat::before {
  content: "=";
  position: absolute;
  top: 50%;
  left: -0.28rem;
  width: 1rem;
  translate: -50% -50%;
  border-radius: 50%;
  background: var(--warning);
  color: var(--card);
  font: 700 0.8rem / 1rem var(--font-sans);
  text-align: center;
}

@container results (max-width: 480px) {
  .shelf { grid-template-columns: minmax(0, 1fr) }
  h3 small { display: inline }
}
