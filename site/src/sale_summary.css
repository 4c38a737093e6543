.ledger { display: grid; grid-template-columns: minmax(0, 1fr) auto; margin: 0 }
dt, dd { margin: 0; padding-block: 0.3rem }
dt { color: var(--muted-foreground) }
dd { padding-inline-start: 1rem; text-align: end; font-variant-numeric: tabular-nums }
.total { border-top: 1px solid var(--border); color: inherit; font-weight: 700 }
