/* The list has nine columns, which have to fit a small laptop. */
@media (min-width: 641px) and (max-width: 1400px) {
  .line-up :global(table) { font-size: 0.85rem; }
  .line-up :global(:is(th, td)) { padding-inline: 0.4rem; }
  .line-up :global(th button) { height: auto; white-space: normal; text-align: inherit; }
}
