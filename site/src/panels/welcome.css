h1 { font-size: clamp(2rem, 4vw, 3.1rem); line-height: 1; margin-top: auto }
.lead { font-family: var(--font-heading); font-size: 1.25rem; line-height: 1.35; color: var(--gold) }
ol { display: grid; gap: 0.6rem; margin: 0; padding-left: 1.2rem }
.levels { display: grid; grid-template-columns: repeat(auto-fit, minmax(5.5rem, 1fr)); gap: 0.5rem }
.hint { margin-bottom: auto }
