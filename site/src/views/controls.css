.controls {
  position: sticky;
  top: 0;
  z-index: 5;
  display: flex;
  align-items: center;
  gap: 0.5rem 1.25rem;
  padding: 0.6rem max(1.25rem, 50vw - 50rem) 0.5rem;
  border-bottom: 1px solid var(--border);
  background: var(--panel);
}

.buttons { display: flex; gap: 0.4rem; }
.buttons button { height: 2.6rem; }
.buttons [aria-pressed="true"] { background: var(--foreground); color: var(--panel); }
.play { width: 7rem; background: var(--road-paint); color: #211a00; font-size: 1.05rem; font-weight: 700; }
.play:hover { background: #f7bb15; }

.clock { color: var(--muted-foreground); white-space: nowrap; }
.clock strong { display: inline-block; min-width: 2ch; color: var(--foreground); font-size: 1.9rem; line-height: 1; text-align: center; }

.years { flex: 1; min-width: 0; }
.news { margin-top: 0.3rem; font-size: 0.85rem; }

.timeline { position: relative; border-radius: 4px; }
.timeline:has(:focus-visible) { outline: 2px solid var(--ring); outline-offset: 4px; }
.timeline :global(.slider) { position: absolute; inset: 0; z-index: 2; opacity: 0; }

ol { display: flex; gap: 2px; margin: 0; padding: 0; list-style: none; }
li {
  display: flex;
  flex: 1;
  align-items: center;
  justify-content: center;
  min-width: 0;
  height: 1.5rem;
  margin: 0;
  border-radius: 3px;
  background: var(--paper);
  color: var(--muted-foreground);
  font-size: 0.72rem;
}
li :global(svg) { max-width: 90%; }
.winter-mild { background: #e3edf5; color: #2c4a63; }
.winter-ordinary { background: #c8dcec; color: #2c4a63; }
.winter-hard { background: #84b1d8; color: #10304c; }
.winter-brutal { background: #2d5f8e; color: #fff; }
li:not(.passed, .current, .winter-unknown) { opacity: 0.45; }
.current { z-index: 1; outline: 3px solid var(--road-paint); box-shadow: 0 0 0 4px var(--asphalt); }

/* The news has room for its longest lines, so that the page doesn't jump from year to year. */
@media (min-width: 1081px) and (max-width: 1300px) {
  .news { min-height: 2lh; }
}

@media (max-width: 1080px) {
  .controls { flex-wrap: wrap; justify-content: space-between; column-gap: 0.5rem; }
  .years { flex-basis: 100%; }
}

@media (max-width: 760px) {
  .controls { padding-inline: 0.75rem; }
  .news { min-height: 2lh; font-size: 0.75rem; line-height: 1.3; }
  ol { gap: 1px; }
  li { font-size: 0.6rem; }
}
