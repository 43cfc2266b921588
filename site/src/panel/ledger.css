.ledger { border: 0; background: none; box-shadow: none; --row-background: var(--paper) }
.ledger :global(th), .ledger :global(td) { height: 24px; padding: 0 8px; border-color: #ebdfc2; background: none; color: var(--ink); font-size: 13px }
.ledger :global(thead th) { color: var(--pencil); font-style: italic }
.ledger :global(tbody tr:last-child > *) { border-top: 2px solid var(--ink); font-weight: 700 }
.dab { display: inline-block; width: 11px; height: 11px; margin-right: 7px; border-radius: 60% 45% 55% 40%; background: var(--pen) }
