.buttons { display: inline-flex; flex: none; gap: 0.25rem }

/* The look's gray alone is faint against this page's cream. */
button:not(.primary) { border: 1px solid var(--input) }
