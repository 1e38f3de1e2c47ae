.probe { position: absolute; width: 11px; height: 11px; border-radius: 50%; background: var(--tone); box-shadow: 0 0 0 2px var(--card); translate: -50% -50%; pointer-events: none }

p { position: absolute; bottom: 1rem; left: 0.75rem; margin: 0; padding: 0.2rem 0.55rem; border: 1px solid var(--border); border-radius: 6px; background: var(--popover); box-shadow: 0 2px 8px #0002; font-size: 0.85rem; white-space: nowrap }
.leftward p { right: 0.75rem; left: auto }
b { color: var(--tone) }
