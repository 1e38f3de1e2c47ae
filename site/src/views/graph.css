.graph { position: relative; margin: 0; padding: 2rem 0 0 3.4rem }
.plot { position: relative; margin-bottom: 1.5rem }
.has-spot { margin-bottom: 2.5rem }

.band { position: absolute; top: 0; min-width: 0; height: 100%; padding: 0; border: 0; border-radius: 0; background: none; box-shadow: none; cursor: pointer }
.band[aria-pressed="true"] { background: var(--highlighter-wash) }

@media (hover: hover) {
  .band[aria-pressed="false"]:hover { background: color-mix(in srgb, var(--foreground) 4%, transparent) }
}

figcaption { display: flex; flex-wrap: wrap; align-items: center; gap: 0 1.25rem; color: var(--muted-foreground); font-size: 0.8rem }
.graph:not(:has(.band:focus-visible)) .keys { display: none }
.legend::before { content: ""; display: inline-block; width: 1.6rem; margin-right: 0.4rem; border-top: 2.5px dashed var(--rival); vertical-align: middle }
.beyond { color: var(--primary-text); font-weight: 600 }

/* The buttons place themselves in this box's corner, half a rem in. */
.zoom { position: relative; width: 7.5rem; height: 2.75rem; margin: -0.25rem -0.5rem -0.75rem auto }
.rightward { margin-left: auto }
.rightward + .zoom { margin-left: 0 }
