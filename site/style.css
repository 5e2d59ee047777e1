@import "stet/look";

@palette { color: #d9560b; gray: warm }

:root {
  --radius: 8px;
  --asphalt: #23262b;
  --road-paint: #ffc933;
  --desk: light-dark(#f3f1ed, #141312);
  --road: light-dark(#ebe8e3, #33312f);
  --busy-road: light-dark(#fbdf94, #66521c);
  --flag: light-dark(#c21f1f, #ff8a80);
  --flag-wash: light-dark(#fdf0ee, #38201e);
}

html, body { background: var(--desk); }

/* A plain button is nearly the color of the desk, so it needs an edge. */
:is(.row, .row > .end) > button:not([class]) { box-shadow: inset 0 0 0 1px light-dark(#d3cec5, #45423f); }

.crew-0 { --crew: var(--muted-foreground); }
.crew-1 { --crew: light-dark(#1d62d1, #7db1ff); }
.crew-2 { --crew: light-dark(#0b7d5e, #4fd1a5); }
.crew-3 { --crew: light-dark(#8440c9, #c79bff); }
.crew-4 { --crew: light-dark(#0a7590, #5ccfe6); }
.crew-5 { --crew: light-dark(#b02a80, #f591cf); }
.crew-6 { --crew: light-dark(#6b7200, #c3cc52); }

.panel {
  min-width: 0;
  padding: 0.875rem 1rem;
  border: 1px solid var(--border);
  border-radius: 12px;
  background: var(--card);
}

.panel tr { --row-background: var(--card); }
.panel th { background: var(--card); }
.panel th, .panel th * { white-space: nowrap; }
.panel.stats { margin: 0; }
.panel.stats > div { padding-top: 0; border: 0; }

.legend {
  display: flex;
  flex-wrap: wrap;
  gap: 0.125rem 1rem;
  margin: 0.25rem 0 0;
  padding: 0;
  color: var(--muted-foreground);
  font-size: 0.75rem;

  li { display: flex; align-items: center; gap: 0.375rem; margin: 0; }
  i { width: 0.75rem; height: 0.75rem; }
}

.crew-dot {
  display: inline-block;
  flex: none;
  width: 0.625rem;
  height: 0.625rem;
  margin-inline-end: 0.375rem;
  border-radius: 50%;
  background: var(--crew);
}

/* Two fields side by side. */
.pair { display: grid; grid-template-columns: 1fr 1fr; align-items: end; gap: 0.75rem; }
.pair :is(input, select) { width: 100%; min-width: 0; }
footer > .start { align-self: center; margin-inline-end: auto; }

dialog.roomy { width: 38rem; }
dialog h3 { margin-bottom: -0.75rem; color: var(--muted-foreground); font-size: 0.8125rem; }
dialog .stats dd { font-size: 1.25rem; }
.actions { display: flex; flex: none; gap: 0.25rem; }

.page { display: grid; grid-template-columns: minmax(0, 1fr); gap: 1rem; max-width: 68rem; margin-inline: auto; }

.notice {
  padding: 0.375rem 0.5rem 0.375rem 0.875rem;
  border-radius: 10px;
  background: color-mix(in srgb, var(--road-paint) 22%, var(--card));
  font-size: 0.875rem;
}

/* A file's name can be one long word. */
.notice b { overflow-wrap: anywhere; }

@media print {
  html, body { background: none; }
  .page { display: block; }
  .panel { padding-inline: 0; border: 0; }
  .screen-only { display: none !important; }
}
