@import "stet/look";

@palette { color: #22409a; gray: warm }

/* Ink on paper, with a highlighter for whatever has been picked. */
:root {
  --font-heading: "Iowan Old Style", "Palatino Linotype", Palatino, Georgia, "Liberation Serif", serif;
  --radius: 10px;
  --desk: light-dark(#f5f2ea, #141311);
  --paper: light-dark(#fffbe8, #24221a);
  --highlighter: light-dark(#ffe98a, #574a12);
  --highlighter-wash: light-dark(#ffe98a55, #ffd84d1c);
  --gain: light-dark(#0d7a52, #55d3a0);
  --rival: light-dark(#c455f0, #d98bff);
  --loss: light-dark(#bd2f2a, #ff8a80);
}

html { background: var(--desk) }

.panel {
  border: 1px solid var(--border);
  border-radius: var(--radius);
  background: var(--card);
}

.caption {
  color: var(--muted-foreground);
  font: 600 0.72rem/1.4 var(--font-sans);
  letter-spacing: 0.07em;
  margin: 0;
  text-transform: uppercase;
}

[data-tone="gain"] { --tone: var(--gain) }
[data-tone="loss"] { --tone: var(--loss) }
[data-tone="neutral"] { --tone: var(--foreground) }

.leg-number {
  display: inline-grid;
  flex: none;
  place-items: center;
  min-width: 1.4rem;
  height: 1.4rem;
  border-radius: 1rem;
  background: var(--foreground);
  color: var(--background);
  font-size: 0.75rem;
  font-weight: 700;
}
