.sheet { display: grid; grid-template-columns: minmax(0, 1.8fr) minmax(18rem, 1fr); gap: 1rem 2.5rem; align-items: center }
@media (max-width: 760px) { .sheet { grid-template-columns: minmax(0, 1fr) } }

.tally { display: block; margin: 0; font-variant-numeric: tabular-nums }
.tally > div { display: grid; grid-template-columns: 1fr auto 3.75rem; gap: 0.5rem; padding: 0.4rem 0 }
.tally dt { display: flex; gap: 0.5rem; align-items: center; color: inherit; font-size: inherit }
.tally dd { margin: 0; text-align: end }
.tally .total { margin-top: 0.25rem; border-top: 1px solid; border-bottom: 3px double; font-weight: 600 }

.bar { display: flex; gap: 1px; min-width: 8rem; height: var(--bar-height, 0.75rem); overflow: hidden; border-radius: 4px }
.bar span { background: var(--fate) }
