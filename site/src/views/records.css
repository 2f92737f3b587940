.panel :global(tr:not(:hover)) { --row-background: var(--card) }
.panel :global([role="tabpanel"]) { padding-top: 0.75rem }
.returns :global(tbody tr:last-child:not(:only-child)) { font-weight: 700 }
