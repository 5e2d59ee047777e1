/* The bar is a strip of road, with a painted line along its edge. */
.top {
  display: flex;
  flex-wrap: wrap;
  align-items: center;
  gap: 0.25rem 1.5rem;
  padding: 0.5rem 1.25rem 0.875rem;
  color: var(--foreground);
  background:
    repeating-linear-gradient(90deg, var(--road-paint) 0 28px, transparent 28px 48px)
      left bottom 4px / 100% 2px no-repeat,
    var(--asphalt);
}

h1 { display: flex; align-items: center; gap: 0.5rem; margin: 0; font-size: 1.125rem; }
h1 :global(svg) { color: var(--road-paint); }

.tools { display: flex; align-items: center; gap: 0.25rem; margin-inline-start: auto; }

main { padding: 1rem 1.25rem 3rem; }
.screens { border: 0; box-shadow: none; }
.screen { margin: 0; padding: 0; }

@media (max-width: 56rem) {
  .top, main { padding-inline: 0.75rem; }
  .screens { flex-basis: 100%; order: 1; }
}

@media (max-width: 30rem) {
  .screens { justify-content: space-between; gap: 0.125rem; }
  .screens :global([role=tab]) { gap: 0.25rem; padding-inline: 0; font-size: 0.8125rem; }
}

@media print {
  main { padding: 0; }
}
