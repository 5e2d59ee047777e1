.dispatch, .overview { display: grid; grid-template-columns: minmax(0, 1fr); gap: 0.75rem; }

@media (min-width: 56rem) {
  .overview { grid-template-columns: clamp(23rem, 27vw, 30rem) minmax(0, 1fr); }
}

@media (max-width: 30rem) {
  .row > :global(button), .end > :global(button) { flex: 1; }
  .row > .end { display: flex; flex-basis: 100%; order: 1; }
}
