.columns { --gap: 2.5rem; --column-width: 20rem; align-items: start }
.method { display: block; margin: 0 }
.method dt { color: inherit; font-size: inherit; font-weight: 600 }
.method dd { margin: 0.1rem 0 0.9rem; color: var(--muted-foreground) }
