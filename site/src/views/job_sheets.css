article.panel { border-top: 4px solid var(--crew); }
header { padding: 0.25rem 0.5rem 0.75rem; }
ol { margin: 0; padding: 0; }
h3, p { margin: 0; }
h3 { font-size: 1rem; }
time, .caution { font-weight: 600; font-variant-numeric: tabular-nums; }

.step {
  display: grid;
  grid-template-columns: 6.5rem minmax(0, 1fr) auto;
  align-items: baseline;
  gap: 0.25rem 1rem;
  margin: 0;
  padding: 0.625rem 0.5rem;
  border-top: 1px solid var(--border);
  break-inside: avoid;
  overflow-wrap: anywhere;
}

.refill { background: color-mix(in srgb, var(--road-paint) 16%, transparent); }

@media screen and (max-width: 36rem) {
  .step { grid-template-columns: minmax(0, 1fr); }
}

@media print {
  article + article { break-before: page; }
  label, input { opacity: 1; }
}
