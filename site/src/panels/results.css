.score { display: flex; align-items: center; gap: 1rem }
.marks { font: 700 3.75rem / 1 var(--font-heading); font-variant-numeric: lining-nums; color: var(--gold) }

.ledger :global([role="tablist"]) { display: grid; gap: 2px; border: 0; box-shadow: none; overflow: visible }
.ledger :global([role="tabpanel"]) { display: grid; gap: 0.6rem; margin-top: 1rem; padding: 0 }

.ledger :global([role="tab"]) {
  display: grid;
  grid-template-columns: 4.6rem 4rem 1fr;
  align-items: center;
  gap: 0.5rem;
  height: auto;
  min-height: 2.15rem;
  margin: 0;
  padding: 0 0.7rem;
  border: 0;
  border-radius: 0.45rem;
  box-shadow: none;
  background: var(--raised);
  color: var(--paper);
}

.ledger :global([role="tab"][aria-selected="true"]) { background: var(--paper); color: var(--night) }

h3 { display: none; font-size: 1.1rem; color: var(--gold); scroll-margin-top: 0.5rem }
.name { text-align: left; font-weight: 600 }
.figure { text-align: right; font-weight: 400 }
.share:has(span) { background: #8c6f6455; border-radius: 3px }
.share span { display: block; height: 6px; border-radius: 3px; background: #e0693e }

.scrubber { display: flex; align-items: center; gap: 0.6rem }
.scrubber input { flex: 1; min-width: 0 }

.ledger + .onward { margin-top: auto }
