@import "stet/look";

/* Blue ink on the squared paper of a school exercise book. */
@palette { color: #2f4fa8; gray: warm }

:root {
  --font-heading: "Iowan Old Style", "Palatino Linotype", Palatino, Charter, Georgia, serif;
  --font-code: ui-monospace, "SF Mono", Menlo, Consolas, "DejaVu Sans Mono", monospace;
  --paper: light-dark(#fffdf7, #141311);
  --rule: light-dark(#e9edf3, #1e1c19);
  --ink: light-dark(#2b3040, #d9dce6);
  --highlighter: light-dark(#ffe469, #6b5a10);
}

h2, h3 { font-family: var(--font-heading); letter-spacing: 0 }
code { font-family: var(--font-code); font-variant-ligatures: none }

/* Each clause has an ink, in the pictures and in the list of clauses. */
.ink-0 { --clause: light-dark(#1f7a4d, #6fd39c) }
.ink-1 { --clause: light-dark(#2f55c4, #8fb0ff) }
.ink-2 { --clause: light-dark(#c8402b, #ff9784) }
.ink-3 { --clause: light-dark(#8244b8, #cfa2f7) }
.ink-4 { --clause: light-dark(#9a6200, #eebb55) }
.ink-5 { --clause: light-dark(#0b7688, #63cfe0) }
.ink-6 { --clause: light-dark(#bb3181, #f991c9) }
.ink-7 { --clause: light-dark(#5d6573, #b4bcca) }

/* A row of pictures, each on its own card. */
.cards { display: flex; flex-wrap: wrap; gap: 0.5rem; margin: 0; padding: 0; list-style: none }

.cards > li {
  display: grid;
  place-content: start center;
  justify-items: center;
  min-width: 2.5rem;
  max-width: 100%;
  margin: 0;
  padding: 0.4rem;
  border: 1px solid var(--border);
  border-radius: 6px;
  background: var(--card);
  box-shadow: 0 1px 2px #0000000d;
}

/* Trees hang from the top of their cards, and paths stand on the bottom. */
.cards > li:has(.ground) { align-content: end }

/* A check is one line until it has an answer. */
.check label { display: flex; align-items: center; gap: 0.5rem; margin: 0 }
.check label span { flex: none; min-width: 8.25rem; font: 700 0.95rem var(--font-heading) }
.check :is(input, select) { flex: 1; width: 0; min-width: 0; font-family: var(--font-code); font-variant-ligatures: none }
.check p { max-height: 9rem; margin: 0.4rem 0; overflow-y: auto; overflow-wrap: anywhere }
.check .cards { margin-bottom: 0.5rem }

@container results (max-width: 480px) {
  .check label:has(input:not(:placeholder-shown)) { flex-wrap: wrap }
  .check input:not(:placeholder-shown) { flex-basis: 100% }
}

/* An object of size 40 would shrink until it couldn't be read, so its card scrolls instead. */
.check .cards > li { justify-content: safe center; overflow-x: auto }
.check .picture { min-width: calc(0.7 * var(--width)) }
