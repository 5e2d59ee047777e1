.chart {
  --names: 6.5rem;
  --frost: repeating-linear-gradient(135deg, light-dark(#b9d9ec, #35505f) 0 1px, transparent 1px 6px);
  display: flex;
  flex-direction: column;
  gap: 0.625rem;
  font-size: 0.75rem;
}

.hours { position: relative; height: 0.75rem; margin-left: var(--names); color: var(--muted-foreground); }
.hours span { position: absolute; padding-left: 0.1875rem; border-left: 1px solid var(--input); }

.line { display: grid; flex: 1; grid-template-columns: var(--names) 1fr; }
p.line { flex: none; align-items: baseline; margin: 0; overflow-wrap: anywhere; }
.line p { align-self: center; margin: 0; padding-right: 0.5rem; overflow-wrap: anywhere; }
.line b { display: block; color: var(--crew); font-size: 0.875rem; }
.line small { color: var(--muted-foreground); font-size: inherit; }

.plot { position: relative; min-height: 4rem; }
.plot > * { position: absolute; }
.shift { height: 100%; border-radius: 4px; background: color-mix(in srgb, var(--desk) 60%, transparent); }
.plot > svg, .cold { height: calc(100% - 1.375rem); }
.plot > svg { width: 100%; overflow: visible; }

.load {
  fill: color-mix(in srgb, var(--crew) 18%, transparent);
  stroke: var(--crew);
  stroke-width: 1.5;
  vector-effect: non-scaling-stroke;
}

.cold {
  container-type: inline-size;
  overflow: hidden;
  border-left: 1.5px dashed currentColor;
  color: light-dark(#1f6187, #9fd3f0);
  background: var(--frost);
  font-weight: 600;
  white-space: nowrap;
}

.cold :global(svg) { margin-inline: 0.25rem; }

@container (max-width: 3.5rem) {
  .cold span { display: none; }
}

.bar {
  bottom: 0;
  overflow: hidden;
  border-radius: 4px;
  color: var(--card);
  background: var(--crew);
  outline: 1px solid var(--card);
  font-weight: 700;
  line-height: 1.125rem;
  text-align: center;
}

.bar.refill, .key-refill { color: var(--asphalt); background: var(--road-paint); }
.bar.flagged, .key-flagged { background: var(--flag); }
.key-load { border: 1.5px solid var(--muted-foreground); background: var(--road); }
.key-cold { border: 1px solid #8fbcd8; background: var(--frost); }

@media (max-width: 40rem) {
  .chart { --names: 0rem; font-size: 0.6875rem; }
  .line { grid-template-columns: 1fr; }
  .line b { display: inline; margin-right: 0.5rem; }
}
