.columns { --column-width: 13rem; --gap: 0.75rem; align-items: stretch; }
.panel p { margin: 0.25rem 0 0; }
