@import "stet/look";
@import "./layouts.css";

@palette { color: #f0ad4e; gray: warm }

:root {
  --font-heading: "Iowan Old Style", "Palatino Linotype", Palatino, Georgia, "Liberation Serif", serif;
  --font-size: 15px;
  --night: #231820;
  --raised: #35252c;
  --paper: #f6e8c8;
  --faded: #c4ac9c;
  --gold: #f0ad4e;
}

body { background: var(--night) }

/* How this changes with the size of the window is in layouts.css. */
.game { display: grid; grid-template-columns: minmax(0, 1fr) min(400px, 60%); height: 100dvh }
.stage { position: relative; min-height: 0 }
.stage canvas { position: absolute; inset: 0; width: 100%; height: 100%; outline-offset: -3px }
.stage canvas.drawable { cursor: crosshair; touch-action: pinch-zoom }

.panel {
  --panel-padding: 1.25rem;
  display: flex;
  flex-direction: column;
  gap: 1rem;
  padding: var(--panel-padding) 1.5rem;
  overflow-y: auto;
  color: var(--paper);
  background: var(--night);
}

.panel > * { flex-shrink: 0 }
.panel :is(h1, h2, h3) { margin-bottom: 0; font-family: var(--font-heading) }
.panel :where(p, h2, h3) { margin: 0 }
.panel h2 { font-size: 1.75rem }
.toasts { --toasts-inset: auto 1rem 5rem auto }
.hint { color: var(--faded); font-size: 0.875rem }
button.large { min-height: 3rem; font-size: 1.05rem }

/* The buttons that lead on stay in view while the panel scrolls. */
.onward {
  position: sticky;
  bottom: calc(-1 * var(--panel-padding));
  display: flex;
  gap: 0.5rem;
  margin-block: -0.4rem;
  padding-block: 0.6rem;
  background: var(--night);
}

.onward .primary { flex: auto }
.onward button:not(.primary) { background: var(--raised) }

/* A tile is one of several things to choose from. */
button.tile {
  display: grid;
  justify-items: center;
  gap: 0;
  padding: 0.55rem 0.25rem;
  border: 2px solid transparent;
  border-radius: 0.6rem;
  background: var(--raised);
  text-align: center;
}

button.tile small { color: var(--faded) }
button.tile:hover { border-color: #6b5050 }
button.tile[aria-pressed="true"] { border-color: var(--gold) }

.emblem {
  width: var(--emblem-size);
  height: var(--emblem-size);
  padding: calc(var(--emblem-size) * 0.06) calc(var(--emblem-size) * 0.1) calc(var(--emblem-size) * 0.14);
  border-radius: 50%;
  background: #f5d9a3;
  overflow: visible;
}
