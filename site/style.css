@import "stet/look";

/* Blue ink on the squared paper of a school exercise book. */
@palette { color: #2f4fa8; gray: warm }

:root {
  --font-heading: "Iowan Old Style", "Palatino Linotype", Palatino, Charter, Georgia, serif;
  --font-code: ui-monospace, "SF Mono", Menlo, Consolas, "DejaVu Sans Mono", monospace;
  --paper: light-dark(#fffdf7, #1b1c20);
  --rule: light-dark(#e9edf3, #24272e);
  --ink: light-dark(#2b3040, #d9dce6);
  --highlighter: light-dark(#ffe469, #6b5a10);
}

code { font-family: var(--font-code); font-variant-ligatures: none }
