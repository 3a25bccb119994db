.history { --row-background: var(--night); background: var(--night); color: var(--paper) }
header { display: flex; align-items: center; justify-content: space-between }
.habit { color: var(--gold) }
.history h3 { margin-block: 1.25rem 0.35rem; font-size: 1.15rem }
.history :global(:is(th, td)) { background: var(--night) }

/* The table's usual columns would have to be scrolled sideways. */
@media (width < 420px) {
  .history { padding-inline: 0.75rem }
  .history :global(table) { min-width: 0; table-layout: auto }
  .history :global(:is(th, td)) { width: auto; padding-inline: 0.15rem }
}
