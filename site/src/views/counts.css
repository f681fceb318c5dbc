.reach { display: flex; align-items: center; justify-content: space-between; gap: 0.5rem; font-size: 0.875rem }
.count-table { flex: 1 1 0; min-height: 16rem }

/* A count wraps, so that none of its digits is ever hidden. */
.count-table :global(table) { min-width: 0 !important }
.count-table :global(td) { padding-block: 0.3rem; height: auto; white-space: normal; overflow-wrap: anywhere }

@media (max-width: 760px) {
  .count-table { flex: none; max-height: 28rem }
}
