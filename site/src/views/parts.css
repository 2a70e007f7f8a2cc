.soundness { flex: none; background: var(--sound-soft); color: var(--sound-ink); }
.setting { padding: 0.1rem 0.35rem; background: var(--secondary); font-size: 0.72rem; }
.mixed { background: var(--warning-soft); color: var(--warning); }
.stale { background: var(--stale-soft); color: var(--stale-ink); }
.link { height: auto; min-height: 0; text-align: start; white-space: normal; }
.panel-header { display: grid; gap: 0.4rem; }
.panel-header .row { gap: 0; margin: -0.4rem -0.5rem 0; }
