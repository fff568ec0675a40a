.key-hints { padding: 0 1.25rem 1.5rem; color: var(--muted-foreground); font-size: 0.85rem; }
.key-hints :global(dl) { display: flex; flex-wrap: wrap; align-items: center; justify-content: center; gap: 0.4rem 1.75rem; }
.key-hints :global(dl > div) { gap: 0.4rem; border: 0; }
