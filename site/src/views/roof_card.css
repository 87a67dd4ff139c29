/* The cards in a row share their grid's rows, so the same control is at the same height in each. */
article { display: grid; grid-template-rows: subgrid; grid-template-columns: minmax(0, 1fr); grid-row: span 5; gap: 0.9rem; padding: 1rem; border-top: 3px solid var(--roof); }
header { margin: 0; display: flex; align-items: start; gap: 0.1rem; }
header div { flex: 1; min-width: 0; }
h3 { margin: 0; color: var(--roof); font-size: 1.05rem; overflow-wrap: anywhere; }

.part { display: grid; grid-template-columns: minmax(0, 1fr); gap: 0.3rem; align-content: start; }
.part select { width: 100%; }
.why { color: var(--muted-foreground); line-height: 1.35; overflow-wrap: anywhere; }
.why button { font-size: inherit; }

footer { grid-row: 5; margin: 0; display: grid; grid-template-columns: minmax(0, 1fr); gap: 0.4rem; align-content: start; padding-top: 0.75rem; border-top: 1px solid var(--border); }
footer label { margin-bottom: 0.2rem; font-size: 0.85rem; }
footer p { margin: 0; font-size: 0.85rem; }
dl { display: grid; grid-template-columns: auto 1fr; gap: 0.15rem 0.5rem; margin: 0; font-size: 0.8rem; }
dt { color: var(--muted-foreground); font-weight: normal; }
dd { display: flex; align-items: center; justify-content: end; gap: 0.2rem; margin: 0; font-variant-numeric: tabular-nums; }
dd :global(svg) { color: var(--roof-1); }
.note { color: var(--estimate); }
