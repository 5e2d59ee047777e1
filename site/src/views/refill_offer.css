.offer {
  display: flex;
  align-items: center;
  gap: 0.5rem;
  padding: 0.25rem 0.375rem 0.25rem 0.5rem;
  border: 1.5px dashed var(--crew);
  border-radius: 8px;
  color: var(--crew);
}

button, button:hover { color: var(--card); background: var(--crew); }
p { flex: 1; margin: 0; color: var(--foreground); font-size: 0.8125rem; }
