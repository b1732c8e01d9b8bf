.requests :global(table) { font-size: 0.82rem }
.requests :global(:is(th, td)) { height: 2rem; padding-block: 0; background: var(--panel); white-space: nowrap }
.requests :global(tr > :nth-child(3)) { padding-right: 2rem; font-weight: 600 }
.cell { display: block; max-width: 14rem; overflow: hidden; text-overflow: ellipsis }
