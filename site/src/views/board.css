.board {
  display: grid;
  grid-template-columns: repeat(auto-fit, minmax(min(17.5rem, 100%), 1fr));
  align-items: start;
  gap: 0.75rem;
}

.column {
  padding: 0.625rem;
  border-top: 3px solid var(--crew);
  border-radius: 4px 4px 12px 12px;
  background: color-mix(in srgb, var(--crew) 8%, var(--desk));
}

.column.off { border-top-style: dashed; background: color-mix(in srgb, var(--muted-foreground) 6%, var(--desk)); }

.waiting { --crew: var(--muted-foreground); }
.waiting .cards { max-height: 34rem; overflow-y: auto; }

header { display: grid; grid-template-columns: minmax(0, 1fr) auto; padding: 0 0.25rem 0.5rem; }
header p { grid-column: 1 / -1; }
header label { align-self: start; font-size: 0.8125rem; }
h2 { margin: 0; font-size: 1rem; overflow-wrap: anywhere; }
header p, footer { margin: 0; color: var(--muted-foreground); font-size: 0.8125rem; }
footer { display: flex; align-items: center; justify-content: space-between; padding: 0.5rem 0.25rem 0; }

.cards { min-height: 3.5rem; }

/* A row has any offer of a refill, and then its card, with the drag handle over the card's edge. */
.cards > :global(li) {
  display: grid;
  grid-template: "offer" "stop" / minmax(0, 1fr);
  gap: 0;
  padding: 0;
  border: 0;
  background: none;
}

.cards :global(.offer) { grid-area: offer; margin-bottom: 0.5rem; }
.cards :global(.stop) { grid-area: stop; }
.cards > :global(li > button) { grid-area: stop; place-self: start; z-index: 1; margin: 0.125rem 0; }
