@import "stet/look";

@palette { color: #f0ad4e; gray: warm }

:root {
  --font-heading: "Iowan Old Style", "Palatino Linotype", Palatino, Georgia, "Liberation Serif", serif;
  --night: #231820;
  --raised: #35252c;
  --paper: #f6e8c8;
  --gold: #f0ad4e;
}

body { background: var(--night) }

.game { display: grid; grid-template-columns: minmax(0, 1fr) 400px; height: 100dvh }
.stage { position: relative; min-height: 0 }
.stage canvas { position: absolute; inset: 0; width: 100%; height: 100%; outline-offset: -3px }

.panel {
  display: flex;
  flex-direction: column;
  gap: 1rem;
  padding: 1.25rem 1.5rem;
  overflow-y: auto;
  color: var(--paper);
  background: var(--night);
}

@media (max-width: 860px) and (orientation: portrait) {
  .game { display: block; height: auto }
  .stage { height: min(100vw, 60dvh) }
  .panel { padding: 1rem }
}
