/* The map sets --snow, from 0% to 100%, by how hard the last winter was. */
.ground { fill: color-mix(in srgb, var(--snow-color) var(--snow), var(--grass)); }
.park { fill: color-mix(in srgb, var(--snow-color) calc(var(--snow) * 0.7), var(--park)); }
.ground, .park { transition: fill 0.6s; }

.bank, .river, .trees { fill: none; stroke-linecap: round; }
.bank { stroke: var(--bank); stroke-width: 46; }
.river { stroke: var(--river); stroke-width: 34; }
.trees { stroke: var(--tree); stroke-width: 10; }

.house { fill: var(--slate-roof); rx: 1px; }
.house:nth-of-type(3n) { fill: var(--tile-roof); }

text {
  fill: var(--map-ink);
  font-size: 11.5px;
  font-weight: 600;
  text-anchor: middle;
  dominant-baseline: central;
}
