.headline {
  display: flex;
  flex-wrap: wrap;
  gap: 1rem 3rem;
  align-items: center;
  justify-content: space-between;
  min-height: 8rem;
  padding-block: 1rem;
}

.headline > div { display: grid; gap: 0.5rem; }
h2 { font: 500 clamp(1.7rem, 3.2vw, 2.5rem) / 1.1 var(--font-heading); letter-spacing: -0.01em; }
h2 em { color: var(--stale-ink); font-style: normal; }

.corrections { display: flex; flex-wrap: wrap; gap: 0.4rem; margin: 0; padding: 0; }

.corrections li {
  display: flex;
  gap: 0.25rem;
  align-items: center;
  min-height: 2rem;
  margin: 0;
  padding-inline: 0.75rem 0.25rem;
  border: 1px solid var(--border);
  border-radius: 1rem;
  background: var(--card);
}

.corrections button { border-radius: 50%; }
code { padding: 0; background: none; }
del { color: var(--stale-ink); }
ins { color: var(--sound-ink); font-weight: 700; text-decoration: none; }

.costs { display: flex; gap: 1.75rem; margin: 0; }
.costs div { max-width: 14rem; padding-inline-start: 0.9rem; border-inline-start: 2px solid var(--sound); }
.costs #to-redo { border-color: var(--stale); }
dt, dd { margin: 0; color: var(--muted-foreground); font-size: 0.8rem; font-weight: 400; }
dt + dd { color: var(--foreground); font: 500 1.9rem / 1.2 var(--font-heading); }

@media (width < 40rem) {
  .costs { gap: 0.6rem; }
  .costs div { flex: 1; padding-inline-start: 0.5rem; }
  dt, dd { font-size: 0.72rem; }
  dt + dd { font-size: 1.4rem; }
}
