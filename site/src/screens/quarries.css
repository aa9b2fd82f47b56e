.lead { display: grid; grid-template-columns: repeat(auto-fit, minmax(min(100%, 26rem), 1fr)); gap: 1.5rem 3rem; align-items: center; padding-block: 0.75rem }
.lead h1 { font-size: clamp(1.8rem, 4vw, 2.7rem); line-height: 1.1 }
.lead, .open { overflow-wrap: anywhere }
.lead p { max-width: 36rem; color: var(--muted-foreground); font-size: 1.1rem }
.cards { display: grid; grid-template-columns: repeat(auto-fill, minmax(15.5rem, 1fr)); gap: 1rem }
.open { --gap: 0.5rem; color: inherit; text-decoration: none }
.open:hover { border-color: var(--primary) }
