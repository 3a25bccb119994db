.countdown { margin-block: auto; text-align: center }
[role="timer"] { font: 9rem / 1.1 var(--font-heading); font-variant-numeric: lining-nums; color: var(--gold) }

@media (max-width: 666px) and (max-height: 480px) {
  [role="timer"] { font-size: 3.5rem }
}
