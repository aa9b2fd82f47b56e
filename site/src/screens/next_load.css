.calculator { display: grid; grid-template-columns: 20rem minmax(0, 1fr); gap: 1.5rem 2.5rem; align-items: start }
@media (max-width: 860px) { .calculator { grid-template-columns: minmax(0, 1fr) } }
