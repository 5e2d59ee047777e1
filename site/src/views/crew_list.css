.working-days { white-space: normal; }
fieldset > .row { gap: 0.5rem 1.25rem; }
