.graph { position: relative; margin: 0; padding: 1.5rem 0 0 3.4rem }
.plot { position: relative; margin-bottom: 1.5rem }
svg { position: relative; display: block; width: 100%; overflow: visible; pointer-events: none }

.band { position: absolute; top: 0; min-width: 0; height: 100%; padding: 0; border: 0; border-radius: 0; background: none; box-shadow: none; cursor: pointer }
.band[aria-pressed="true"] { background: var(--highlighter-wash) }
.highlight { stroke: light-dark(#ffd43b, #9a7d14); stroke-width: 11 }

@media (hover: hover) {
  .band[aria-pressed="false"]:hover { background: color-mix(in srgb, var(--foreground) 4%, transparent) }
}

text { fill: var(--muted-foreground); font-size: 12px; text-anchor: middle; dominant-baseline: central }
.profit-tick { text-anchor: end }
.strike { fill: var(--foreground); font-weight: 600 }
.break-even { paint-order: stroke; stroke: var(--card); stroke-width: 3; fill: var(--primary-text); font-size: 13px; font-weight: 700 }
.tail { fill: var(--tone); font-size: 13px; font-weight: 700; text-anchor: end }

.rule { stroke: var(--border); opacity: 0.7 }
.zero { stroke: var(--input) }
.strike-line { stroke: var(--input); stroke-dasharray: 2 4; opacity: 0.7 }

polyline { fill: none; stroke-linecap: round; stroke-linejoin: round }
.gains { fill: var(--gain); opacity: 0.16 }
.losses { fill: var(--loss); opacity: 0.15 }
.payoff { stroke: var(--foreground); stroke-width: 2.5 }
.corner { fill: var(--foreground) }
.crossing { fill: var(--card); stroke: var(--primary-text); stroke-width: 2.5 }
.sketch polyline { stroke: var(--input); stroke-width: 2.5; stroke-dasharray: 1 7 }

figcaption { display: grid; grid-template-columns: 1fr auto 1fr; gap: 0.75rem; color: var(--muted-foreground); font-size: 0.8rem }
.beyond { color: var(--primary-text); font-weight: 600 }
.beyond:last-child { text-align: end }
