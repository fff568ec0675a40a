.verdict { grid-area: hearing; display: grid; align-content: start; gap: 0.9rem; border-top: 4px solid var(--road-paint); }
header p { color: var(--muted-foreground); font-size: 0.88rem; }
h2 { font-size: 1.5rem; }
h3 { margin-bottom: 0.2rem; font-size: 0.9rem; }

.bar { display: grid; grid-template-columns: 4.2rem 1fr 3.6rem; align-items: center; gap: 0.4rem; font-size: 0.85rem; }
.bar span span { display: block; height: 0.8rem; border-radius: 3px; background: var(--town); }
.bar b { text-align: end; }

ul { display: grid; gap: 0.4rem; margin: 0; padding: 0; list-style: none; font-size: 0.9rem; }
li { margin: 0; padding: 0.55rem 0.7rem; border-radius: 6px; background: var(--paper); }
.link { font-size: inherit; }
