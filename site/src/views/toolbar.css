.toolbar { display: flex; flex-wrap: wrap; gap: 0.5rem }
.example { display: grid; padding: 0.2rem 0 }
small { color: var(--muted-foreground) }
