.totals { display: grid; grid-template-columns: repeat(auto-fit, minmax(9rem, 1fr)); gap: .75rem }
.totals div { padding: .7rem 1rem; border-radius: 1rem; color: var(--ink); background: var(--sun) }
.totals div:nth-child(2) { background: var(--coral) }
.totals div:nth-child(3) { background: var(--mint) }
.totals div:nth-child(4) { background: var(--sky) }
dt { font-size: .85rem; font-weight: 600; color: inherit }
dd { margin: 0; font-size: 1.6rem; font-weight: 800; line-height: 1.2 }

.desk-cards { display: grid; grid-template-columns: minmax(0, 1fr); gap: 1.25rem; margin-top: 1.5rem; padding: 0; list-style: none }
