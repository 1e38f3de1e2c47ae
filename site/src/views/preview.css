.preview { display: grid; grid-template-columns: minmax(0, 1fr); gap: 1rem; align-content: start }
h2, p, dl, dd { margin: 0 }
h2 { font-family: var(--font-heading); font-size: 1.85rem; line-height: 1.15 }

.notice { display: grid; gap: 0.4rem; padding: 1rem 1.5rem; color: var(--muted-foreground) }
.notice h2 { color: var(--foreground) }
.dates { display: flex; flex-wrap: wrap; gap: 0.5rem; margin: 0.3rem 0 0; padding: 0; list-style: none }
.dates li { margin: 0; padding: 0.35rem 0.7rem; border-radius: 8px; background: var(--muted); color: var(--foreground) }
.dates strong { color: var(--loss) }

.blank { display: grid; gap: 0.5rem; place-content: center; min-height: 22rem; padding: 1.5rem; text-align: center }
.sketch { padding: 2rem 1.5rem }

.expiry-card { display: grid; grid-template-columns: minmax(0, 1fr); gap: 0.9rem; padding: 1.25rem 1.5rem; container-type: inline-size }
.expiry-card > header { display: flex; flex-wrap: wrap; align-items: center; gap: 0.5rem }
.expiry-card h2 { margin-right: auto }
.ticker { font-weight: 700 }
.outcome { margin-top: -0.5rem; color: var(--muted-foreground) }

/* The figures share a row for as long as their longest words fit in it. */
.figures { display: flex; flex-wrap: wrap; gap: 0.75rem 1.5rem; padding-top: 0.9rem; border-top: 1px solid var(--border) }
.figures > div { flex: 1 1 min-content; max-width: max-content; margin-right: auto }
.value { color: var(--tone); font-size: 1.4rem; font-weight: 650; line-height: 2rem }
.value.long { font-size: 1.1rem }
.note { color: var(--muted-foreground); font-size: 0.8rem }
.moves { font-size: 0.85rem; font-weight: 600 }

/* A word gets smaller if it might be wider than the whole card. The widths are a wide font's digit, in ems. */
.word { white-space: nowrap; font-size: min(1em, 100cqi / (var(--length) * var(--digit-width))) }
.value, .moves { --digit-width: 0.7 }
.note { --digit-width: 0.64 }

.loss-warning { display: flex; gap: 0.6rem; padding: 0.6rem 0.9rem; border-radius: 8px; background: var(--destructive-soft); font-size: 0.9rem }
.loss-warning b, .loss-warning :global(svg) { color: var(--loss) }
.loss-warning :global(svg) { flex: none; margin-top: 0.15rem }

.caution { color: var(--warning); font-size: 0.85rem }

@container (width < 34rem) {
  .figures > div { flex-basis: calc(50% - 0.75rem); max-width: none }
}

@media (width < 40rem) {
  .expiry-card, .notice { padding: 1rem }
  h2 { font-size: 1.45rem }
}
