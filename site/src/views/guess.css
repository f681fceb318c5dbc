h2 { margin: 0; font-size: 1.15rem }
h2 label { font: inherit }
.input { flex: none }
.equation { font: italic 1rem var(--font-heading); white-space: nowrap }
input { min-width: 0; font-family: var(--font-code); font-variant-ligatures: none }

p { margin: 0; font-size: 0.875rem; line-height: 1.5; overflow-wrap: anywhere }
code { white-space: nowrap }
.verdict { max-height: 9rem; padding: 0.45rem 0.65rem; overflow-y: auto; border-radius: 6px; background: var(--secondary) }
.agrees { background: var(--success-soft) }
.agrees b { color: var(--success) }
.breaks { background: var(--destructive-soft) }
.breaks b { color: var(--destructive) }
