/* The padding is a strip for the zoom buttons, which would otherwise cover the last figure. */
.map-frame { padding-bottom: 2.6rem; }

/* Every mark takes its color from --tone, which the classes "stale" and "redone" switch. */
.map { display: block; width: 100%; --tone: var(--sound); --tone-ink: var(--sound-ink); }
.map .stale { --tone: var(--stale); --tone-ink: var(--stale-ink); }
.map .redone { --tone: var(--redone); }
.map .faded { opacity: 0.16; }
.map :is(text, .figure-card).faded { opacity: 0.45; }
.map [role="button"] { outline: none; cursor: pointer; }
.map .name { fill: var(--foreground); font-size: 13px; font-weight: 600; }
.map .name tspan { fill: var(--muted-foreground); font-weight: 400; }

.thread, .branch { fill: none; stroke: var(--tone); }
.thread { stroke-width: 1.4; stroke-dasharray: 1 4; stroke-linecap: round; }
.branch { stroke-width: 2; }

.track .target { fill: transparent; }
.track:hover .target, .track[aria-pressed="true"] .target { fill: var(--foreground); fill-opacity: 0.05; }
.track:focus-visible .target { stroke: var(--foreground); stroke-width: 2; }
.track .name, .track .caption { paint-order: stroke; stroke: var(--card); stroke-width: 3; }
.track line { stroke-linecap: round; }
.track .bar { stroke: var(--tone); stroke-width: 7; }
.track .redo { stroke: var(--stale); stroke-opacity: 0.2; stroke-width: 20; }
.track .state path { fill: var(--card); stroke: var(--tone); stroke-width: 2.2; stroke-linejoin: round; }
.track circle.restart { fill: var(--sound); stroke: var(--card); stroke-width: 2; }
.track .caption { fill: var(--muted-foreground); font-size: 11px; text-anchor: end; }
.track .caption.restart { fill: var(--sound-ink); font-weight: 700; }
.track .wrong circle { fill: var(--stale-ink); stroke: var(--card); stroke-width: 2; }
.track .wrong.redone circle { fill: var(--muted-foreground); }
.track .wrong text { fill: var(--card); font-size: 11px; font-weight: 800; text-anchor: middle; }

.figure-card rect { fill: var(--card); stroke: var(--tone); stroke-opacity: 0.55; }
.figure-card.stale rect { fill: var(--stale-soft); }
.figure-card:is(:hover, [aria-pressed="true"]) rect { stroke-opacity: 1; stroke-width: 2; }
.figure-card:focus-visible rect { stroke: var(--foreground); stroke-opacity: 1; stroke-width: 2; }
.figure-card .note { fill: var(--tone-ink); font-size: 11.5px; }
.figure-card .note tspan { fill: var(--warning); font-weight: 600; }

.legend {
  display: flex;
  flex-wrap: wrap;
  gap: 0.3rem 1.2rem;
  align-self: start;
  min-height: 2rem;
  margin: -3.1rem 8rem 0 0;
  padding: 0;
  color: var(--muted-foreground);
  font-size: 0.78rem;
}

.legend li { display: flex; gap: 0.45rem; align-items: center; margin: 0; }
.key-sound, .key-stale, .key-redone { width: 22px; height: 6px; border-radius: 3px; background: var(--sound); }
.key-stale { background: var(--stale); }
.key-redone { background: var(--redone); }
.key-redo { width: 26px; height: 14px; border-radius: 7px; background: var(--stale); opacity: 0.25; }
.key-state { width: 10px; height: 10px; border: 2px solid var(--sound); rotate: 45deg; }

.key-wrong {
  width: 14px;
  border-radius: 50%;
  background: var(--stale-ink);
  color: var(--card);
  font: 800 10px / 14px var(--font-sans);
  text-align: center;
}

@media (prefers-reduced-motion: no-preference) {
  .map * { transition: opacity 0.2s; }
}
