.slope-table { max-height: 24rem }
.slope-table :global(tr) { --row-background: var(--card) }
.slope-table :global(th) { background: var(--card) }
.slope-table :global(tr:has([aria-pressed="true"])) { --row-background: var(--highlighter-wash) }
button.row-link { background: none; color: inherit; text-decoration: none }
