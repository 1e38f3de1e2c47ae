.move-table :global(tr) { --row-background: var(--card) }
.move-table :global(th) { background: var(--card) }
.unlimited td { background: var(--destructive-soft); color: var(--loss); font-weight: 600; text-align: center; white-space: normal }

/* The table's own column widths would push the profits off a phone's screen. */
@container (width < 36rem) {
  .move-table :global(table) { table-layout: auto !important; width: 100% !important; min-width: 0 !important }
  .move-table :global(col), .move-table :global(th) { width: auto !important }
  .move-table :global(th), .move-table :global(td) { padding-inline: 0.3rem; font-size: 0.78rem }
  .move-table :global(th) { white-space: normal }
}
