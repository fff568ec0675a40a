.towns { grid-area: towns; display: grid; grid-template-columns: 1fr 1fr; gap: var(--gutter); }
/* The two cards share their rows, so that the maps line up however the mottoes wrap. */
.town { display: grid; grid-row: span 4; grid-template-rows: subgrid; gap: 0; padding: 0; overflow: hidden; border-top: 4px solid var(--town); }

header { display: flex; flex-wrap: wrap; align-content: start; align-items: baseline; gap: 0 0.6rem; padding: 0.5rem 0.85rem; }
h2 { color: var(--town); font-size: 1.25rem; }
header p { color: var(--muted-foreground); font-size: 0.85rem; }
.frame { position: relative; }
.lens { position: absolute; bottom: 0.3rem; left: 0.3rem; padding: 0 0.4rem; border-radius: 4px; background: var(--asphalt); color: #fff; font-size: 0.75rem; }

/* No street reaches this corner. A button that can't be used is hidden, but keeps its place. */
.town :global(.zoomable-buttons) { inset: 0.2rem 0.2rem auto auto; flex-direction: column; gap: 2px; scale: 0.8; transform-origin: top right; pointer-events: none; }
.town :global(.zoomable-buttons button) { pointer-events: auto; }
.town :global(.zoomable-buttons [aria-disabled="true"]:not(:focus)) { visibility: hidden; }

.grade-bar { display: flex; height: 1.1rem; font-size: 0.7rem; font-weight: 600; line-height: 1.1rem; }
.grade-bar span {
  flex-basis: 0;
  overflow: hidden;
  background: var(--grade);
  color: var(--on-grade);
  text-align: center;
  transition: flex-grow 0.5s;
}

dl { display: grid; grid-template-columns: repeat(5, auto); gap: 0.4rem; margin: 0; padding: 0.55rem 0.85rem 0.65rem; }
dl div { display: flex; flex-direction: column-reverse; justify-content: start; }
dt { color: var(--muted-foreground); font-size: 0.75rem; font-weight: 400; }
dd { margin: 0; font-size: 1.45rem; font-weight: 700; font-variant-numeric: tabular-nums; line-height: 1.2; }

@media (max-width: 1400px) {
  dd { font-size: 1.15rem; }
}

/* The towns stay side by side on a phone, since comparing them is the point. */
@media (max-width: 640px) {
  header, dl { padding-inline: 0.5rem; }
  header p { font-size: 0.75rem; line-height: 1.25; }
  h2 { font-size: 1.05rem; }
  dl { grid-template-columns: repeat(6, 1fr); }
  dl div { grid-column: span 2; }
  dl div:nth-child(n + 4) { grid-column: span 3; }
  dt { font-size: 0.66rem; line-height: 1.2; }
  .town :global(.zoomable-buttons) { scale: 0.6; }
}
