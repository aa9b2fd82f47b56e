figure { margin: 0 }
figcaption { --gap: 0.25rem 1.25rem; justify-content: center }
.plot { position: relative; height: 15rem; margin: 0.75rem 0.5rem 2.5rem 2.5rem }
.plot svg, .level, .level span, .month, .dot { position: absolute }

.level, .month { color: var(--muted-foreground); font-size: 0.75rem }
.level { inset-inline: 0; border-top: 1px solid var(--border) }
.level span { right: calc(100% + 0.5rem); translate: 0 -55% }
.month { top: calc(100% + 0.5rem); white-space: nowrap; translate: -50% }

.plot svg { width: 100%; height: 100%; overflow: visible; pointer-events: none }
polyline { fill: none; stroke: var(--quarry); stroke-width: 2.5; stroke-linejoin: round; vector-effect: non-scaling-stroke }
.dot { width: 13px; height: 13px; border: 2px solid var(--card); border-radius: 50%; background: var(--quarry); translate: -50% -50% }
.dot:hover { scale: 1.35 }

@media (max-width: 520px) { .month { width: min-content; white-space: normal; line-height: 1.1; text-align: center } }
