.history { --row-background: var(--night); background: var(--night); color: var(--paper) }
header { display: flex; align-items: center; justify-content: space-between }
.habit { color: var(--gold) }
.history h3 { margin-block: 1.25rem 0.35rem; font-size: 1.15rem }
.history :global(:is(th, td)) { background: var(--night) }
