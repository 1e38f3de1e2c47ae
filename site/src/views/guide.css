.guide { width: min(30rem, 100vw); max-width: 100vw; font-size: 0.9rem }
header { display: flex; align-items: center; justify-content: space-between }
h2, dd { margin: 0 }
code { padding: 0; background: none }

.anatomy { display: flex; flex-wrap: wrap; justify-content: center; gap: 0.6rem; margin: 1rem 0; padding: 0.9rem 0.5rem; border-radius: var(--radius); background: var(--paper) }
.anatomy span { display: grid; text-align: center }
.anatomy code { border-bottom: 3px solid #ffd43b; border-radius: 0; font-size: 1rem }
.anatomy small, dd { color: var(--muted-foreground) }

dl { display: grid; grid-template-columns: auto 1fr; gap: 0.5rem 1rem; margin: 0 0 1.5rem }
dt { margin: 0; color: var(--foreground); font-weight: 600 }

ul { margin: 0.4rem -0.5rem 0; padding: 0; list-style: none }
li button { display: flex; justify-content: space-between; gap: 1rem; width: 100%; padding: 0.35rem 0.5rem; border-radius: 6px }
li button:hover { background: var(--highlighter-wash) }
li span::first-letter { text-transform: uppercase }
