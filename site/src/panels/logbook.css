.logbook { display: grid; gap: 0.15rem; margin: 0; padding: 0; font-size: 0.9rem }
li { display: flex; justify-content: space-between; gap: 0.5rem; margin: 0 }
.ahead { color: var(--faded) }
b { color: #ff9a84; white-space: nowrap }
.found { color: #72dba5 }
