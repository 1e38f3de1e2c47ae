.legs { display: grid; gap: 0.5rem }
.order { overflow: hidden }
ul, p { margin: 0; padding: 0 }

.leg { display: flex; gap: 0.7rem; padding: 0.7rem 0.9rem; transition: background 0.15s }
.leg + .leg, .net { border-top: 1px dashed var(--border) }
.driver { background: var(--highlighter-wash); box-shadow: inset 4px 0 #ffd43b }
.leg > div { flex: 1; min-width: 0 }

.heading { display: flex; flex-wrap: wrap; align-items: baseline; justify-content: space-between; gap: 0 0.75rem }
.expiry, .meaning, .premium { color: var(--muted-foreground); font-size: 0.85rem }
.missing { color: var(--warning) }
.net { padding: 0.55rem 0.9rem }
