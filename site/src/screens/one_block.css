.work { padding-top: 1rem; border-top: 1px solid var(--border) }

/* On a phone at the saw, the buttons come before the figures. */
@media (max-width: 760px) {
  .work { display: grid; grid-template-columns: 1fr 1fr; order: -1; padding-top: 0; border-top: 0 }
  .work button { margin: 0; padding-inline: 0.25rem }
}
