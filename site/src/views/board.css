.board {
  display: grid;
  grid-template-columns: repeat(auto-fit, minmax(min(17.5rem, 100%), 1fr));
  align-items: start;
  gap: 0.75rem;
}

.column {
  padding: 0.625rem;
  border-top: 3px solid var(--crew);
  border-radius: 4px 4px 12px 12px;
  background: color-mix(in srgb, var(--crew) 8%, var(--desk));
}

.waiting { --crew: var(--muted-foreground); }
.waiting .cards { max-height: 34rem; overflow-y: auto; }

header { padding: 0 0.25rem 0.5rem; }
h2 { margin: 0; font-size: 1rem; overflow-wrap: anywhere; }
header p, footer { margin: 0; color: var(--muted-foreground); font-size: 0.8125rem; }
footer { display: flex; align-items: center; justify-content: space-between; padding: 0.5rem 0.25rem 0; }

.cards { min-height: 3.5rem; }
.cards > :global(li) { align-items: start; gap: 0; padding: 0.375rem 0.375rem 0.375rem 0; background: var(--card); }
.cards > :global(li:has(.flag)) { border-color: var(--flag); }
