.markers { pointer-events: none; }
.markers .sign { animation: pop 0.3s ease-out; }

.cone, .trench, .truck { stroke-width: 1.2; stroke-linejoin: round; }
.cone { fill: #ff6a13; stroke: #35180a; }
.stripe { fill: #fff; }
.trench { fill: #5646c0; stroke: #fff; }
.spade { fill: #fff; stroke: #fff; stroke-width: 1.3; stroke-linejoin: round; }
.truck { fill: #30343a; stroke: #fff; }
.bubble { fill: var(--road-paint); stroke: var(--asphalt); stroke-width: 1.5; }
text { fill: var(--asphalt); font-size: 14px; font-weight: 700; text-anchor: middle; }

@keyframes pop { from { scale: 0; } }
