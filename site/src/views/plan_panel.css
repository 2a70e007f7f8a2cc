.jobs { display: grid; gap: 0.9rem; margin: 0; padding: 0; counter-reset: job; }
.jobs li { position: relative; display: grid; gap: 0.15rem; margin: 0; padding-inline-start: 2rem; }

.jobs li::before {
  content: counter(job);
  counter-increment: job;
  position: absolute;
  display: grid;
  place-content: center;
  width: 1.4rem;
  height: 1.4rem;
  border-radius: 50%;
  background: var(--foreground);
  color: var(--card);
  font-size: 0.75rem;
  font-weight: 700;
}

.hours { white-space: nowrap; font-variant-numeric: tabular-nums; }
.instruction, .change { font-size: 0.85rem; }
.change code { background: var(--sound-soft); color: var(--sound-ink); }
.jobs .mark { margin-top: 0.25rem; }
.total { padding-top: 0.6rem; border-top: 3px double var(--input); }

.wanted {
  display: grid;
  grid-template-columns: auto 1fr auto;
  gap: 0.15rem 0.6rem;
  place-items: center start;
}

.wanted .ready { grid-column: 2 / -1; align-items: center; justify-self: stretch; }
