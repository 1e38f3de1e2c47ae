.page { display: grid; grid-template-columns: minmax(0, 1fr); gap: 1rem; max-width: 88rem; margin: 0 auto; padding: 1rem 1.5rem 2rem }

.masthead { display: flex; flex-wrap: wrap; align-items: center; gap: 0.5rem 0.75rem }
.name { flex: 1 0 auto }
h1 { margin: 0; font-size: 1.35rem; line-height: 1.2 }
.name p, footer { margin: 0; color: var(--muted-foreground); font-size: 0.85rem }
footer { text-align: center }

main { display: grid; grid-template-columns: minmax(20rem, 26rem) minmax(0, 1fr); gap: 1.25rem; align-items: start }
.writing { display: grid; grid-template-columns: minmax(0, 1fr); gap: 1rem }

/* The legs stay in sight while a slope further down is clicked. */
@media (width >= 60rem) {
  .writing { position: sticky; top: 1rem; max-height: calc(100dvh - 2rem); overflow-y: auto; grid-auto-rows: max-content; margin: -2px; padding: 2px }
}

/* The pads don't wrap, so they grow until a line of 60 characters fits, beside any scroll bars. */
@media (width >= 72rem) {
  main { grid-template-columns: min(100vw - 46rem, 39rem) minmax(0, 1fr) }
}

/* In one column, the payoff comes straight after the shorthand, and the legs follow it. */
@media (width < 60rem) {
  .page { padding: 0.75rem }
  main { grid-template-columns: minmax(0, 1fr); gap: 0.75rem }
  .writing { display: contents }
  .spelling { order: 1 }
}
