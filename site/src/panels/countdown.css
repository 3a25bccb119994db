.countdown { margin-block: auto; text-align: center }
[role="timer"] { font: 9rem / 1.1 var(--font-heading); font-variant-numeric: lining-nums; color: var(--gold) }
