.advice { --gap: 1rem }
h2 { font-size: clamp(1.7rem, 4vw, 2.5rem); line-height: 1.1 }
h3 { margin-bottom: 0.25rem }
.alert { max-width: none }
.columns { --gap: 1.5rem 2.5rem; --column-width: 17rem }

.gauge { position: relative; display: flex; margin-block: 2rem 0.75rem }
.gauge span { flex: none; overflow: hidden; color: #1c1410; font-size: 0.8rem; line-height: 2rem; text-indent: 0.6rem; white-space: nowrap }
.keeps { border-radius: 6px 0 0 6px; background: #9cc48a }
.thin { background: #eec46e }
.gauge .loses { flex: 1; border-radius: 0 6px 6px 0; background: #e8917c }
.gauge b { position: absolute; bottom: calc(100% + 0.5rem); translate: -50% }
.gauge b::after { content: ""; position: absolute; top: 100%; left: calc(50% - 1px); height: 2.8rem; border-left: 3px solid }
