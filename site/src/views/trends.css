.trends { grid-area: trends; display: grid; grid-template-columns: 1fr 1fr; gap: var(--gutter); }
.panel { display: grid; align-content: start; gap: 0.3rem; padding: 0.6rem 0.75rem; }
h3 { font-size: 0.9rem; }
h3 span { color: var(--town); }

polyline { fill: none; stroke: var(--town); stroke-width: 2.5; stroke-linejoin: round; }
.town-worst_first polyline { stroke-dasharray: 5 2.5; }
circle { fill: var(--town); }
text { fill: var(--muted-foreground); font-size: 12px; text-anchor: middle; }
rect { fill: var(--grade); }

ul { display: grid; grid-template-columns: 1fr 1fr; gap: 0 0.6rem; margin: 0; padding: 0; list-style: none; font-size: 0.78rem; }
li { display: flex; align-items: center; gap: 0.3rem; margin: 0; }
li::before { content: ""; flex: none; width: 0.6rem; height: 0.6rem; border-radius: 2px; background: var(--grade); }
.line::before { width: 1.2rem; height: 0; border-top: 3px solid var(--town); border-radius: 0; }
.line.town-worst_first::before { border-top-style: dashed; }

@media (max-width: 640px) {
  .trends { grid-template-columns: 1fr; }
}
