.slope-note { padding: 0.6rem 0.9rem; border-radius: 8px; background: var(--muted); font-size: 0.9rem }
.picked { background: var(--highlighter-wash) }
p, ul { margin: 0; padding: 0 }

.hint { display: flex; align-items: center; gap: 0.6rem; color: var(--muted-foreground) }
.explanation { font-weight: 600 }

ul { display: flex; flex-wrap: wrap; gap: 0 1.75rem }
li { display: flex; align-items: center; gap: 0.5rem; margin-top: 0.4rem }
b { color: var(--tone); white-space: nowrap }
