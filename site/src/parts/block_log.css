.log li { justify-content: start }
.log time { flex: none; width: 6rem; font-variant-numeric: tabular-nums }
.log li > div { flex: 1 }

@media (max-width: 520px) {
  .log li { flex-wrap: wrap; gap: 0 0.25rem }
  .log time { width: 100%; font-size: 0.8rem }
}
