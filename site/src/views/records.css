.panel :global(tr:not(:hover)) { --row-background: var(--card) }
.panel :global([role="tabpanel"]) { padding-top: 0.75rem }
.returns :global(tbody tr:last-child:not(:only-child)) { font-weight: 700 }

/* The look scrolls a long row of tabs sideways, with no sign of those that are out of sight. */
.panel :global([role="tablist"]) { flex-wrap: wrap; row-gap: 0 }
.panel :global([role="tab"]) { max-width: 100%; height: auto; padding-block: 0.4rem; white-space: normal; overflow-wrap: anywhere; text-align: start }
