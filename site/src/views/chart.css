svg { display: block; width: 100%; overflow: visible; }
line { stroke: var(--border); }
text { fill: var(--muted-foreground); font-size: 10px; }
.value { text-anchor: end; dominant-baseline: central; }
.year { text-anchor: middle; }
