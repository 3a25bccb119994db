.score { display: flex; align-items: center; gap: 1rem }
.marks { font: 700 3.75rem / 1 var(--font-heading); font-variant-numeric: lining-nums; color: var(--gold) }

.ledger :global([role="tablist"]) { display: grid; gap: 2px; border: 0; box-shadow: none; overflow: visible }
.ledger :global([role="tabpanel"]) { display: grid; gap: 0.6rem; margin-top: 1rem; padding: 0 }

.ledger :global([role="tab"]) {
  display: grid;
  grid-template-columns: 4.6rem 4rem 1fr;
  align-items: center;
  gap: 0.5rem;
  height: auto;
  min-height: 2.15rem;
  margin: 0;
  padding: 0 0.7rem;
  border: 0;
  border-radius: 0.45rem;
  box-shadow: none;
  background: var(--raised);
  color: var(--paper);
}

.ledger :global([role="tab"][aria-selected="true"]) { background: var(--paper); color: var(--night) }

h3 { display: none; font-size: 1.1rem; color: var(--gold); scroll-margin-top: 0.5rem }
.name { text-align: left; font-weight: 600 }
.figure { text-align: right; font-weight: 400 }
.share:has(span) { background: #8c6f6455; border-radius: 3px }
.share span { display: block; height: 6px; border-radius: 3px; background: #e0693e }

.scrubber { display: flex; align-items: center; gap: 0.6rem }
.scrubber input { flex: 1; min-width: 0 }

.onward { margin-top: auto }

@media (max-width: 860px) and (orientation: portrait), (max-width: 666px), (max-height: 600px) {
  .marks { font-size: 2.6rem }
  .ledger :global([role="tablist"]) { grid-template-columns: repeat(3, minmax(0, 1fr)); gap: 3px }

  .ledger :global([role="tab"]) {
    grid-template: auto 6px 1fr / minmax(0, 1fr);
    gap: 0.15rem;
    padding: 0.35rem 0.2rem;
    font-size: 0.8rem;
    line-height: 1.15;
    white-space: normal;
  }

  .name, .figure { text-align: center }
  .figure { font-size: 0.68rem; hyphens: auto; overflow-wrap: anywhere }
  .share { margin-inline: 0.6rem }
  .ledger :global([role="tabpanel"]) { margin-top: 0.5rem }
}

/* A short panel has no room for all the steps and an explanation, so the explanation comes first. */
@media (max-width: 860px) and (orientation: portrait) and (max-height: 800px), (max-height: 600px) {
  .ledger { display: flex; flex-direction: column }
  h3 { display: block }
  .ledger :global([role="tabpanel"]) { margin-block: 0.15rem 0.6rem }
  .ledger :global(:is([role="tablist"], .logbook)) { order: 1 }
}
