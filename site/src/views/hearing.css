.hearing { grid-area: hearing; display: flex; flex-direction: column; gap: 0.4rem; border-top: 4px solid var(--road-paint); }
h2 { font-size: 1.25rem; }
header p, small, .sums { color: var(--muted-foreground); font-size: 0.82rem; }
.sums { grid-column: 1 / -1; min-height: 2lh; }
.overdue { grid-column: 1 / -1; font-size: 0.82rem; font-weight: 600; }
.sums strong { color: var(--foreground); }

.funding { display: grid; grid-template-columns: 1fr auto; align-items: baseline; gap: 0.1rem; }
.funding label { font-weight: 600; }
.funding strong { font-size: 1.25rem; font-variant-numeric: tabular-nums; }
.funding :global(.slider), .funding small { grid-column: 1 / -1; width: 100%; }

.proposal { display: grid; grid-template-columns: auto 1fr; align-items: baseline; gap: 0.2rem 0.6rem; }
h3 { color: var(--town); font-size: 0.95rem; }
.work { font-size: 0.85rem; text-align: end; }

.money { display: flex; grid-column: 1 / -1; height: 1.1rem; overflow: hidden; border-radius: 4px; background: var(--paper); }
.money span { flex-basis: 0; background: var(--grade); }
.money span[class*="work-"] { box-shadow: inset -1px 0 var(--panel); }

/* The button stays in one place as residents come and go, so that it can be pressed year after year. */
footer { position: sticky; bottom: 0; display: grid; gap: 0.5rem; margin-block: auto -0.5rem; padding-block: 0.5rem; background: var(--panel); }
.alert { font-size: 0.82rem; }

@media (max-width: 1080px) {
  footer { position: static; }
}
