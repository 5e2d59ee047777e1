.cell {
  display: flex;
  flex-direction: column;
  align-items: start;
  justify-content: start;
  gap: 0;
  width: 100%;
  padding: 0.375rem 0.5rem;
  border-radius: 8px;
  background: color-mix(in srgb, var(--crew) 9%, var(--card));
  font-size: 0.8125rem;
  text-align: start;
  white-space: normal;
}

.cell.off { color: var(--muted-foreground); background: none; box-shadow: inset 0 0 0 1px var(--border); }
.cell:hover { background: color-mix(in srgb, var(--crew) 18%, var(--card)); }

/* The days share the width, so that a tablet shows all seven. */
@media (width > 48rem) {
  .week :global(table) { min-width: 0 !important; }
  .week :global(:is(th, td)) { padding-inline: 0.125rem; }
  .week :global(td) { vertical-align: baseline; }
}

/* On a phone each crew is a card, with a line for each day. */
@media (width <= 48rem) {
  .cell { flex-flow: row wrap; column-gap: 0.625rem; margin-top: -0.25rem; margin-bottom: 0.25rem; }
}
