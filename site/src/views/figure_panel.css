section.mixture {
  gap: 0.25rem;
  padding: 0.65rem 0.8rem;
  border-radius: 0.5rem;
  background: var(--warning-soft);
  font-size: 0.85rem;
}

section.meant { background: var(--muted); }
.mixture:not(.meant) strong { color: var(--warning); }
.mixture code { background: var(--card); }
.mixture label { margin-top: 0.3rem; font-size: inherit; }
