.notice { margin-top: 0.75rem; font-size: 0.85rem; }
.notice .link { font-size: inherit; }
section.welcome { display: grid; gap: 1rem; justify-items: center; padding-block: 4rem; }
.welcome :global(svg) { width: 2.5rem; height: 2.5rem; color: var(--sound); }
h2 { font: 600 1.6rem var(--font-heading); }
ol { margin: 0; color: var(--muted-foreground); line-height: 1.8; }
