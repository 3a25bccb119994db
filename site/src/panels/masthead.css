.masthead { display: flex; align-items: center; gap: 0.25rem; min-height: 2rem; margin-block: -0.4rem }
.masthead > :first-child { margin-right: auto }
