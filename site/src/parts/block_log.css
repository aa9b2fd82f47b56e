.log li { justify-content: start }
.log time { flex: none; width: 6rem; font-variant-numeric: tabular-nums }
.log li > div { flex: 1 }
