.earlier { width: min(30rem, 100vw); max-width: 100vw; font-size: 0.9rem }
header { display: flex; align-items: center; justify-content: space-between }
h2 { margin: 0 }

ul { display: grid; gap: 0.75rem; margin: 0; padding: 0; list-style: none; outline: 0 }
li { display: grid; gap: 0.5rem; margin: 0; padding: 0.75rem }
pre { margin: 0; background: var(--paper); white-space: pre-wrap; overflow-wrap: anywhere }
