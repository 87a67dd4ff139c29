.lanes { --lane: 5.25rem; display: grid; grid-template-columns: 12rem 1fr; padding-block: 1.5rem; }

.name { height: var(--lane); display: grid; align-content: end; padding: 0 0.75rem 0.35rem 0; line-height: 1.25; }
.name strong { color: var(--roof); overflow: hidden; text-overflow: ellipsis; white-space: nowrap; }
.name small { color: var(--muted-foreground); font-variant-numeric: tabular-nums; }

.plots { position: relative; min-width: 0; touch-action: pan-y; }
.lane { position: relative; height: var(--lane); border-bottom: 1px solid var(--border); }
.lane svg { display: block; width: 100%; height: 100%; }
.peak { position: absolute; right: 0; top: 0.4rem; color: var(--muted-foreground); }

path { vector-effect: non-scaling-stroke; stroke-linejoin: round; }
.measured { fill: color-mix(in oklab, var(--roof) 42%, var(--card)); stroke: var(--roof); stroke-width: 1.25; }
.estimated { fill: var(--estimate-fill); stroke: var(--estimate); stroke-width: 1.5; stroke-dasharray: 3 2; }
.others { fill: none; stroke: var(--foreground); stroke-width: 1.25; stroke-dasharray: 1 3; stroke-linecap: round; opacity: 0.7; }
.hole { fill: var(--hole); }

@media (prefers-reduced-motion: no-preference) {
  .measured { transition: d 0.7s ease-in-out; }
}

.tick, .change, .cursor { position: absolute; inset-block: 0; pointer-events: none; }
.tick small, .change small, .cursor small { position: absolute; white-space: nowrap; font-variant-numeric: tabular-nums; }
.tick { border-left: 1px solid color-mix(in oklab, var(--border) 55%, transparent); }
.tick small { top: calc(100% + 0.25rem); translate: -50% 0; color: var(--muted-foreground); }

.change { background: color-mix(in oklab, var(--sun) 16%, transparent); }
.change::before { content: ""; position: absolute; inset-block: 0; left: 50%; border-left: 1px dashed var(--primary-text); }
.change small { bottom: 100%; left: 50%; translate: -50% 0; color: var(--primary-text); font-weight: 600; }

.cursor { background: color-mix(in oklab, var(--foreground) 16%, transparent); }
.cursor small { bottom: 100%; left: 0; padding: 0 0.4rem; border-radius: 0.25rem; background: var(--foreground); color: var(--background); }
.cursor.late small { left: auto; right: 0; }

@media (max-width: 76rem) {
  .closest small { display: none; }
}

@media (max-width: 56rem) {
  .close small { display: none; }
}

/* On a phone each name is above its lane. */
@media (max-width: 44rem) {
  .lanes { --lane: 6rem; grid-template-columns: minmax(0, 1fr); }
  .names, .plots { grid-area: 1 / 1; }
  .names { z-index: 1; pointer-events: none; }
  .name { display: flex; align-items: baseline; justify-content: space-between; gap: 0.5rem; padding: 0.4rem 0 0; }
  .name strong, .name small { background: var(--card); white-space: nowrap; }
  .lane { padding-top: 1.4rem; }
  .peak { top: auto; bottom: 0.2rem; font-size: 0.7rem; }
  .tick small { font-size: 0.7rem; }
}
