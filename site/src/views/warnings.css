section.near-matches {
  display: grid;
  flex-basis: 100%;
  gap: 0.35rem;
  padding: 0.65rem 0.9rem;
  border-radius: 0.5rem;
  background: var(--warning-soft);
  font-size: 0.85rem;
}

strong { display: flex; gap: 0.4rem; align-items: center; color: var(--warning); }
code { background: var(--card); }
div { display: flex; flex-wrap: wrap; gap: 0.25rem 0.75rem; align-items: center; }
