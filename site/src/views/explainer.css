.explainer { display: grid; grid-template-columns: repeat(3, 1fr); gap: 1.25rem 2.5rem; }
.answer { grid-column: 1 / -1; max-width: 60rem; font-size: 1.3rem; line-height: 1.4; }
.caveat { grid-column: 1 / -1; max-width: 60rem; padding-left: 0.7rem; border-left: 3px solid var(--sealbury); }
section { display: grid; align-content: start; gap: 0.6rem; }
h3 { font-size: 1rem; }
.muted, .assumptions, .prices { font-size: 0.88rem; }

rect { fill: var(--grade); opacity: 0.35; }
text { fill: var(--foreground); font-size: 9px; text-anchor: end; dominant-baseline: central; }
polyline { fill: none; stroke: var(--foreground); stroke-width: 2.2; stroke-linejoin: round; }

.prices { display: grid; gap: 0.45rem; margin: 0; padding: 0; list-style: none; }
.prices li { margin: 0; }
.prices p { display: flex; justify-content: space-between; gap: 0.5rem; }
.value { padding: 0 0.35rem; border-radius: 3px; background: var(--grade); color: var(--on-grade); font-size: 0.8rem; font-weight: 600; white-space: nowrap; }

.assumptions { display: grid; gap: 0.3rem; margin: 0; padding-left: 1.1rem; }
.assumptions li { margin: 0; }

@media (max-width: 900px) {
  .explainer { grid-template-columns: 1fr; }
  .answer { font-size: 1.1rem; }
}
