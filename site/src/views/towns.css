.towns { display: grid; grid-template-columns: 1fr 1fr; gap: var(--gutter); }
.town { padding: 0; overflow: hidden; border-top: 4px solid var(--town); }

header { display: flex; flex-wrap: wrap; align-items: baseline; gap: 0 0.6rem; padding: 0.5rem 0.85rem; }
h2 { color: var(--town); font-size: 1.25rem; }
header p { color: var(--muted-foreground); font-size: 0.85rem; }

/* No street reaches this corner, and the buttons for zooming out only show when they can be used. */
.town :global(.zoomable-buttons) { inset: 0.2rem 0.2rem auto auto; flex-direction: column; gap: 2px; scale: 0.8; transform-origin: top right; }
.town :global(.zoomable-buttons [aria-disabled="true"]:not(:focus)) { display: none; }

.grade-bar { display: flex; height: 1.1rem; font-size: 0.7rem; font-weight: 600; line-height: 1.1rem; }
.grade-bar span {
  flex-basis: 0;
  overflow: hidden;
  background: var(--grade);
  color: var(--on-grade);
  text-align: center;
  transition: flex-grow 0.5s;
}

dl { display: grid; grid-template-columns: repeat(4, 1fr); gap: 0.4rem; margin: 0; padding: 0.55rem 0.85rem 0.65rem; }
dl div { display: flex; flex-direction: column-reverse; justify-content: start; }
dt { color: var(--muted-foreground); font-size: 0.75rem; font-weight: 400; }
dd { margin: 0; font-size: 1.45rem; font-weight: 700; font-variant-numeric: tabular-nums; line-height: 1.2; }

@media (max-width: 640px) {
  .towns { grid-template-columns: 1fr; }
}
