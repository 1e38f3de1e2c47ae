.waiting, .verdict { margin: 0; padding: 0.8rem 1rem; border-radius: var(--radius); font-size: 0.9rem }
.waiting { border: 1px dashed var(--input); color: var(--muted-foreground) }

.verdict { display: grid; gap: 0.3rem; border: 1px solid color-mix(in srgb, var(--tone) 40%, transparent) }
.verdict[data-likeness="same"] { --tone: var(--gain); background: var(--success-soft) }
.verdict[data-likeness="same_shape"] { --tone: var(--warning); background: var(--warning-soft) }
.verdict[data-likeness="different"] { --tone: var(--primary-text); background: var(--selected) }
.verdict[data-likeness="not_compared"], .verdict[data-likeness="different_tickers"] { --tone: var(--foreground); border-style: dashed }

h2 { display: flex; align-items: center; gap: 0.5rem; margin: 0; color: var(--tone); font-size: 1.1rem }
.verdict p { margin: 0 }
.caution { margin: 0.4rem 1rem 0; color: var(--warning); font-size: 0.85rem }
strong { color: var(--loss) }

.previews :global([role="tabpanel"]) { margin: 0; padding: 0.75rem 0 0 }
