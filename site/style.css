@import "stet/look";

@palette { color: #a8442a; gray: warm }

:root {
  --font-heading: "Iowan Old Style", "Palatino Linotype", Palatino, Georgia, "Liberation Serif", serif;
  --radius: 8px;
  --paper: light-dark(#faf5ec, #1a1613);
}

body, .shell { background: var(--paper) }
h1 { font-size: 2.1rem; line-height: 1.15 }
h2 { font-size: 1.35rem }
.brand { font-family: var(--font-heading); font-size: 1.25rem }

/* Fields that sit side by side, such as the three sides of a block. */
.fields { display: grid; grid-template-columns: repeat(var(--across, 2), minmax(0, 1fr)); gap: 0.75rem; align-items: start }
.fields.three { --across: 3 }
.fields input, .fields select { width: 100%; min-width: 0 }
