.stone { display: block; width: 100%; height: auto }

.front { fill: var(--fate) }
.top rect:first-child { fill: color-mix(in oklab, var(--fate), white 28%) }
.side { fill: color-mix(in oklab, var(--fate), black 24%) }
text { fill: var(--muted-foreground); font-size: 15px; text-anchor: middle }

pattern path { fill: none; stroke: rgb(40 20 5 / 0.3); stroke-width: 1.2 }
[data-fate="slabs"] .texture { fill: url(#saw-cuts) }
[data-fate="pieces"] .texture { fill: url(#joints) }
[data-fate="blade"] .texture { fill: url(#slurry) }
[data-fate="shape"] .texture { fill: url(#hatching) }
[data-fate="flaws"] .texture { fill: url(#cracks) }
[data-fate="lost"] .texture { fill: url(#shards) }
[data-fate="uncut"] .texture { fill: url(#bedding) }

@media (max-width: 520px) { text { display: none } }
