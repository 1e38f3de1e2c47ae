svg { position: relative; display: block; width: 100%; overflow: visible; pointer-events: none }

text { fill: var(--muted-foreground); font-size: 12px; text-anchor: middle; dominant-baseline: central }
.profit-tick { text-anchor: end }
.strike { fill: var(--foreground); font-weight: 600 }
.spot { fill: var(--warning); font-weight: 700 }
.break-even { paint-order: stroke; stroke: var(--card); stroke-width: 3; fill: var(--primary-text); font-size: 13px; font-weight: 700 }
.tail { fill: var(--tone); font-size: 13px; font-weight: 700; text-anchor: end }

.rule { stroke: var(--border); opacity: 0.7 }
.zero { stroke: var(--input) }
.strike-line { stroke: var(--input); stroke-dasharray: 2 4; opacity: 0.7 }
.spot-line { stroke: var(--warning); stroke-width: 1.5 }

polyline { fill: none; stroke-linecap: round; stroke-linejoin: round }
.gains { fill: var(--gain); opacity: 0.16 }
.losses { fill: var(--loss); opacity: 0.15 }
.payoff { stroke: var(--foreground); stroke-width: 2.5 }
.rival { stroke: var(--rival); stroke-width: 2.5; stroke-dasharray: 7 8 }
.corner { fill: var(--foreground) }
.crossing { fill: var(--card); stroke: var(--primary-text); stroke-width: 2.5 }
.sketch polyline { stroke: var(--input); stroke-width: 2.5; stroke-dasharray: 1 7 }
.highlight { stroke: light-dark(#ffd43b, #9a7d14); stroke-width: 11 }
