.sheet { display: grid; grid-template-columns: minmax(0, 1.8fr) minmax(18rem, 1fr); gap: 1rem 2.5rem; align-items: center }
@media (max-width: 760px) { .sheet { grid-template-columns: minmax(0, 1fr) } }

.sum.tally > div { grid-template-columns: 1fr auto 3.75rem }

.bar { display: flex; gap: 1px; min-width: 8rem; height: var(--bar-height, 0.75rem); overflow: hidden; border-radius: 4px }
.bar span { background: var(--fate) }
.legend { --gap: 0.25rem 1.25rem; font-size: 0.85rem }
