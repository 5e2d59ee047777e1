.days { display: flex; flex: 0 1 33rem; align-items: center; gap: 0.25rem; min-width: 0; }

.day {
  position: relative;
  display: grid;
  flex: 1;
  gap: 0;
  justify-content: center;
  min-width: 0;
  padding: 0.25rem 0;
  border-radius: 8px;
  font-size: 0.8125rem;
  line-height: 1.25;
  text-align: center;
  white-space: nowrap;
}

.day small { color: inherit; font-size: 0.6875rem; }
.day:hover { background: var(--road); }
.day[aria-pressed="true"] { color: var(--background); background: var(--foreground); }

.count {
  position: absolute;
  top: -0.5rem;
  right: -0.125rem;
  padding: 0 0.3125rem;
  border-radius: 1rem;
  color: var(--asphalt);
  background: var(--road-paint);
  font-size: 0.6875rem;
  font-weight: 700;
}

@media (max-width: 30rem) {
  .days { gap: 0; }
  .days > .icon { width: 1.5rem; min-width: 0; }
  .day { font-size: 0.75rem; }
}
