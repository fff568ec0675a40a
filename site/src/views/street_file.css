.street-file { width: min(52rem, 100vw - 1.5rem); max-width: none; }
header { display: flex; align-items: start; justify-content: space-between; }
hgroup p, .muted { color: var(--muted-foreground); font-size: 0.85rem; }

.sides { display: grid; grid-template-columns: repeat(auto-fit, minmax(16rem, 1fr)); gap: 1.5rem; margin-block: 0.75rem; }
.side { display: grid; align-content: start; gap: 0.6rem; }
h3 { display: flex; align-items: center; justify-content: space-between; color: var(--town); }
.score { padding: 0.1rem 0.6rem; border-radius: 1rem; background: var(--grade); color: var(--on-grade); font-size: 0.85rem; }

polyline { fill: none; stroke-linecap: round; stroke-linejoin: round; }
.true { stroke: var(--town); stroke-width: 2.2; }
.believed { stroke: var(--muted-foreground); stroke-width: 1.5; stroke-dasharray: 0.1 3.5; }
circle { fill: var(--grade); stroke: var(--foreground); }

dl { display: grid; grid-template-columns: auto 1fr; gap: 0.35rem 0.75rem; margin: 0; font-size: 0.88rem; }
dt { color: var(--muted-foreground); font-weight: 400; }
dd { margin: 0; }
