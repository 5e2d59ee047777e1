section.panel { position: relative; align-self: start; padding: 0.625rem 0.25rem 0 0.625rem; }

/* The legend and the zoom buttons share a strip below the last street. */
svg { display: block; width: 100%; padding-bottom: 2.25rem; }
ul.legend { position: absolute; gap: 0.625rem; bottom: 0.75rem; left: 0.75rem; background: var(--card); }

text { text-anchor: middle; dominant-baseline: central; font-size: 15px; font-weight: 700; }
.axis { fill: var(--muted-foreground); font-size: 14px; font-weight: 500; }

.road { stroke: var(--road); stroke-width: 9; stroke-linecap: round; }
.road.busy { stroke: var(--busy-road); }
.route { fill: none; stroke: var(--crew); stroke-width: 2.5; stroke-linejoin: round; }
.detour { fill: none; stroke: var(--crew); stroke-width: 1.5; stroke-dasharray: 4 4; }

.plant rect { fill: var(--asphalt); stroke: var(--road-paint); }
.plant text { fill: var(--road-paint); }

.pin { cursor: pointer; }
.pin .dot { fill: var(--crew); stroke: var(--card); stroke-width: 2; }
.pin .halo { fill: var(--card); stroke: var(--flag); stroke-width: 2.5; }
.pin text { fill: var(--card); }

.key-waiting { border-radius: 50%; background: var(--muted-foreground); }
.key-flagged { border-radius: 50%; border: 2px solid var(--flag); }
.key-busy { background: var(--busy-road); }
