svg { display: block; width: 100%; border-block: 4px solid #c9c6bc; border-radius: 4px; }
.paint { stroke: var(--road-paint); stroke-width: 2.5; stroke-dasharray: 22 14; }
.cracks { fill: none; stroke: #17181a; stroke-opacity: 0.75; stroke-width: 0.8; }
.potholes { fill: #1f1b18; stroke: #a09a90; stroke-width: 1.2; stroke-linejoin: round; }
