.walk { margin: 0; padding: 0; list-style: none; }
li { --tone: var(--sound); position: relative; display: grid; gap: 0.2rem; margin: 0; padding: 0 0 0.9rem 1.4rem; }
li.stale { --tone: var(--stale); }
li:last-child { padding-bottom: 0; }

li::before {
  content: "";
  position: absolute;
  inset: 0.25rem auto 0.9rem 0.15rem;
  width: 6px;
  border-radius: 3px;
  background: var(--tone);
}

li:last-child::before { bottom: 0; }
