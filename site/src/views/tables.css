.figure { font-variant-numeric: tabular-nums; }
small { display: block; font-size: 0.75rem; font-weight: normal; }
.mark { white-space: normal; color: var(--muted-foreground); }
small.estimate { color: var(--estimate); }
.figure:has(+ .mark.estimate) { padding: 0.1rem 0.3rem; border-radius: 0.25rem; background: var(--estimate-fill); }

dl { display: grid; gap: 0.15rem; margin: 0.75rem 0 0; font-size: 0.8rem; }
dl div { display: grid; grid-template-columns: 5rem 1fr; }
dt { font-weight: 600; }
dd { margin: 0; color: var(--muted-foreground); }
