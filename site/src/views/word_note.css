.word-note {
  margin: 0 0 0.75rem;
  padding: 0.6rem 0.9rem;
  border: 1px solid var(--warning-mark);
  border-radius: 8px;
  background: var(--warning-soft);
  overflow-wrap: anywhere;
}

.example { white-space: nowrap }
