.slope-table { max-height: 24rem }
.slope-table :global(tr) { --row-background: var(--card) }
.slope-table :global(th) { background: var(--card) }
.slope-table :global(tr:has([aria-pressed="true"])) { --row-background: var(--highlighter-wash) }
button.row-link { background: none; color: inherit; text-decoration: none }
.amount { white-space: nowrap }

/* The table's own column widths would push the last two off a phone's screen. */
@container (width < 36rem) {
  .slope-table :global(table) { table-layout: auto !important; width: 100% !important; min-width: 0 !important }
  .slope-table :global(col), .slope-table :global(th) { width: auto !important }
  .slope-table :global(th), .slope-table :global(td), button.row-link { font-size: 0.78rem; white-space: normal }
  .slope-table :global(th), .slope-table :global(td) { padding-inline: 0.3rem }
}
