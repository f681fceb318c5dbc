.surpluses { display: flex; flex-wrap: wrap; gap: 0 1.25rem }
.surplus { flex: 1 1 14rem; min-width: 0; border-top: 1px solid var(--border) }
