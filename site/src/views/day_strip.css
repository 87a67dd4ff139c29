.strip { display: flex; align-items: center; gap: 4px; min-width: 0; }
.day { display: grid; grid-template-columns: 100%; gap: 2px; flex: 0 1 1.75rem; width: 1.75rem; min-width: 0; padding: 0; text-align: center; }
.well { display: flex; align-items: end; height: 2rem; }
.bar { width: 100%; min-height: 2px; border-radius: 3px 3px 0 0; background: color-mix(in oklab, var(--sun) 32%, var(--card)); }
.day:hover .bar { background: color-mix(in oklab, var(--sun) 65%, var(--card)); }
.day[aria-pressed="true"] .bar { background: var(--sun); }
.day small { color: var(--muted-foreground); font-size: 0.75rem; line-height: 1.3; border-radius: 3px; }
.day[aria-pressed="true"] small { color: var(--foreground); font-weight: 700; }
.day small.changed { box-shadow: inset 0 0 0 1px var(--primary-text); }
select { width: auto; }
