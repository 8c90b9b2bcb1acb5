.table-cards { display: grid; grid-template-columns: repeat(auto-fill, minmax(14rem, 1fr)); gap: 0.75rem }
.table-card { display: flex; flex-direction: column; gap: 0.7rem; color: inherit; text-decoration: none }
.table-card.behind { border-color: var(--destructive) }
.table-card:hover { background: var(--muted) }
.table-card h3 { font-size: 1.15rem }
.statuses { display: grid; gap: 0.2rem; font-size: 0.85rem }
.statuses .status { white-space: normal }

/* When there's room for only one column, the questions go above the tables. */
.side-first { flex-wrap: wrap-reverse; align-items: flex-end }
