.card { scroll-margin-top: 1rem; }
header { display: flex; flex-wrap: wrap; align-items: center; justify-content: space-between; gap: 0.5rem 1rem; }
header > * { min-width: 0; }
h2 { margin: 0; }
p { margin: 0.75rem 0 0.25rem; }

.legend { display: flex; flex-wrap: wrap; justify-content: end; gap: 0.25rem 1.25rem; margin: 0.5rem 0 0; padding: 0; list-style: none; font-size: 0.8rem; color: var(--muted-foreground); }
.legend li { display: flex; align-items: center; gap: 0.4rem; margin: 0; }
.legend i { width: 1.1rem; height: 0.7rem; }
.key-measured { background: color-mix(in oklab, var(--roof-0) 42%, var(--card)); border: 1px solid var(--roof-0); }
.key-estimated { background: var(--estimate-fill); border: 1.5px dashed var(--estimate); }
.key-hole { background: var(--hole); }
.legend .key-others { height: 0; border-top: 2px dotted var(--foreground); }
