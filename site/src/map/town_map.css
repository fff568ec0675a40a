.map {
  --snow: 0%;
  display: block;
  width: 100%;
  user-select: none;
}
.after-hard { --snow: 60%; }
.after-brutal { --snow: 100%; }

.class-local { --road-width: 10px; }
.class-collector { --road-width: 12px; }
.class-arterial { --road-width: 16px; }

.curb, .street path { fill: none; stroke-linecap: round; stroke-linejoin: round; }
.curb { stroke: var(--curb); stroke-width: calc(var(--road-width) + 4px); }
.surface { stroke: var(--grade); stroke-width: var(--road-width); transition: stroke 0.5s; }
.street { cursor: pointer; }
.target { stroke: transparent; stroke-width: 26; }
.street:hover .target { stroke: var(--road-paint); stroke-opacity: 0.7; }
.cracks { stroke: #2a1608; stroke-opacity: 0.5; stroke-width: 0.9; }
.potholes { stroke: #1c0d08; stroke-width: 4; }

.cars, .snowfall { fill: none; stroke: #fff; stroke-linecap: round; pointer-events: none; }
.cars { stroke-width: 4.5; stroke-dasharray: 5 195; animation: drive 4s linear infinite; }
.cars.class-arterial { stroke-dasharray: 5 55 5 135; animation-direction: reverse; animation-duration: 3s; }
.snowfall { stroke-width: 4; animation: fall 1.4s linear infinite; }

@keyframes drive { to { stroke-dashoffset: -200; } }
@keyframes fall {
  from { opacity: 0; }
  25%, 75% { opacity: 0.9; }
  to { opacity: 0; translate: -50px 160px; }
}

@media (prefers-reduced-motion: reduce) {
  .cars, .snowfall { display: none; }
}
