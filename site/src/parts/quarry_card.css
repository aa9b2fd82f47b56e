article { --gap: 0.75rem; --bar-height: 1.25rem; position: relative }
h3 { font-size: 1.05rem }
p { margin: 0 }
.cost { overflow-wrap: anywhere }
.cost strong { font-family: var(--font-heading); font-size: 1.9rem; line-height: 1 }
.cost span { font-size: 0.85rem }

.fates { display: grid; grid-template-columns: 1fr; gap: 0.25rem; margin: 0 }
.fates div, .quality { display: flex; gap: 0.5rem; align-items: center; justify-content: space-between }
.fates dt { display: flex; padding: 0; font-size: inherit; gap: 0.5rem; align-items: center }
.fates dd { margin: 0; font-variant-numeric: tabular-nums }
.quality { min-height: 2.25rem; padding-top: 0.5rem; border-top: 1px solid var(--border); font-weight: 600 }

.waste { font-weight: 600 }

.ceiling { display: grid; margin-top: auto; padding: 0.6rem 0.75rem; border-radius: var(--radius); background: var(--success-soft); color: var(--success); text-decoration: none }
.ceiling:hover strong { text-decoration: underline }
.ceiling.is-over { background: var(--destructive-soft); color: var(--destructive) }
.ceiling small { color: inherit }
h3 a { color: inherit }
