@import "stet/look";

@palette { color: #a8442a; gray: warm }

:root {
  --font-heading: "Iowan Old Style", "Palatino Linotype", Palatino, Georgia, "Liberation Serif", serif;
  --radius: 8px;
  --background: light-dark(#fbf7f0, #171310);
  --card: light-dark(#fff, #221d19);
}

h1 { font-size: 2.1rem; line-height: 1.15 }
h2 { font-family: var(--font-heading); font-size: 1.4rem }
h1 .badge { font-family: var(--font-sans); letter-spacing: 0; vertical-align: middle }
hgroup, .sum dt, .stats dd { overflow-wrap: anywhere }
.brand { font-family: var(--font-heading); font-size: 1.25rem }

/* Fields that sit side by side, such as the three sides of a block. */
.fields { display: grid; grid-template-columns: repeat(var(--across, 2), minmax(0, 1fr)); gap: 0.75rem; align-items: start }
.fields.three { --across: 3 }
.fields input, .fields select { width: 100%; min-width: 0 }

/* Each fate has one color, wherever it's drawn. */
[data-fate="slabs"] { --fate: #e2a95e }
[data-fate="pieces"] { --fate: #8fae7c }
[data-fate="blade"] { --fate: #7e9bb8 }
[data-fate="shape"] { --fate: #8a6390 }
[data-fate="flaws"] { --fate: #c0442c }
[data-fate="lost"] { --fate: #2f8580 }
[data-fate="uncut"] { --fate: light-dark(#c4b6a4, #85796b) }

/* So does each quarry. */
[data-color="1"] { --quarry: light-dark(#c9508a, #ee8fb9) }
[data-color="2"] { --quarry: light-dark(#3f6fb0, #86b0ec) }
[data-color="3"] { --quarry: light-dark(#16826f, #52c7b0) }
[data-color="4"] { --quarry: light-dark(#b8481f, #f08d64) }
[data-color="5"] { --quarry: light-dark(#7454c0, #b29df0) }
[data-color="6"] { --quarry: light-dark(#94730a, #dcbb4e) }
[data-color="7"] { --quarry: light-dark(#56636e, #a8b5c0) }
[data-color="8"] { --quarry: light-dark(#55861c, #9acd62) }

.swatch { display: inline-block; flex: none; width: 0.8em; height: 0.8em; border-radius: 3px; background: var(--fate) }
.card { background: var(--card) }

/* What a form will do, shown as it's filled in. */
.preview { display: grid; gap: 0.5rem; padding: 0.75rem; border-radius: var(--radius); background: var(--muted) }
.preview p { margin: 0 }
.preview + .alert { margin-top: 0.5rem }

.list small { white-space: normal }

/* The rows' buttons are on the right, where a toast would cover them. */
@media (min-width: 761px) { .toasts { --toasts-inset: auto auto 1rem 1rem } }

/* A column of figures, ruled as in an account book. */
.sum { display: block; margin: 0; font-variant-numeric: tabular-nums }
.sum > div { display: grid; grid-template-columns: 1fr auto; gap: 0.5rem; padding: 0.4rem 0 }
.sum dt { display: flex; gap: 0.5rem; align-items: center; color: inherit; font-size: inherit }
.sum dd { margin: 0; text-align: end }
.sum .total { margin-top: 0.25rem; border-top: 1px solid; border-bottom: 3px double; font-weight: 600 }
