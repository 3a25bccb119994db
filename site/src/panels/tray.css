.tray { display: grid; grid-template-columns: repeat(3, 1fr); gap: 0.5rem; --emblem-size: 4rem }
.tile { position: relative; font-size: 0.85rem; touch-action: pinch-zoom; user-select: none; cursor: grab }
.tile span { margin-top: 0.3rem; line-height: 1.15 }
.placed :global(.emblem) { opacity: 0.4 }
.placed::after { content: "✓"; position: absolute; top: 0.1rem; right: 0.4rem; color: var(--gold) }
b { color: var(--gold) }

.turns { display: flex; flex-wrap: wrap; gap: 0.5rem }

/* Quick taps turn the map, and don't zoom the page. */
.turns button { flex: 1; background: var(--raised); touch-action: manipulation }
