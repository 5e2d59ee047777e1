.stop {
  padding: 0.25rem 0.375rem 0.5rem 1.875rem;
  border: 1px solid var(--border);
  border-radius: 8px;
  background: var(--card);
}

.stop.refill { background: color-mix(in srgb, var(--road-paint) 16%, var(--card)); }
.stop:has(.flag) { border-color: var(--flag); }

.heading { display: flex; align-items: center; gap: 0.25rem; }
.title { flex: 1; font-size: 0.875rem; font-weight: 600; text-align: start; }
button.title:hover { text-decoration: underline; }

.order {
  flex: none;
  width: 1.25rem;
  margin-inline-end: 0.125rem;
  border-radius: 50%;
  color: var(--card);
  background: var(--crew);
  font-size: 0.75rem;
  font-weight: 700;
  line-height: 1.25rem;
  text-align: center;
}

p { margin: 0; color: var(--muted-foreground); font-size: 0.8125rem; }
b, .due, .held, .not-before { color: var(--foreground); font-weight: 600; }
.late { color: var(--flag); font-weight: 600; }

.flag {
  display: flex;
  align-items: center;
  gap: 0.375rem;
  margin-top: 0.25rem;
  padding: 0.25rem 0.5rem;
  border-radius: 6px;
  color: var(--flag);
  background: var(--flag-wash);
  font-weight: 600;
}

.advice, .wait { margin-top: 0.25rem; font-size: 0.8125rem; }
