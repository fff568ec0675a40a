.comparison { min-width: 0; }
.comparison :global(table) { font-size: 0.85rem; }
.comparison :global(:is(th, td)) { height: auto; padding: 0.2rem 0.4rem; white-space: normal; }
