.dispatch, .overview { display: grid; grid-template-columns: minmax(0, 1fr); gap: 0.75rem; }

@media (min-width: 56rem) {
  .overview { grid-template-columns: clamp(23rem, 27vw, 30rem) minmax(0, 1fr); }
}
