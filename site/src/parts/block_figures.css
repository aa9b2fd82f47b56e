.charge { display: flex; gap: 0.4rem; align-items: center }
.amount { margin-inline-start: auto; color: var(--foreground); font-variant-numeric: tabular-nums; white-space: nowrap }

@media (max-width: 760px) { .waste { grid-column: 1 / -1 } }
