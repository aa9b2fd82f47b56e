.crossover { display: grid; grid-template-columns: minmax(0, 1fr) 16% minmax(0, 1fr); gap: 0.25rem 0.75rem; margin: 0 }
h2 { grid-row: 1; margin: 0; color: var(--muted-foreground); font: inherit; font-size: 0.85rem }
h2:last-of-type, .by-slab { grid-column: 3 }

/* The rows are all one height, so that each line meets the middle of its own. */
ol { display: grid; grid-row: 2; grid-auto-rows: 1fr; gap: 0; margin: 0; padding: 0; list-style: none }
li { display: flex; flex-wrap: wrap; gap: 0 0.5rem; place-content: center space-between; margin: 0; padding: 0.7rem 0 }
li + li { border-top: 1px solid var(--border) }
b { font-variant-numeric: tabular-nums }

svg { grid-area: 2 / 2; width: 100%; height: 0; min-height: 100% }
path { fill: none; stroke: var(--quarry); stroke-width: 3; vector-effect: non-scaling-stroke }

@media (max-width: 520px) { li { flex-flow: column nowrap; justify-content: center; padding: 0.4rem 0 } }
