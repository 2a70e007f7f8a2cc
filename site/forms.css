dialog.editor { width: min(38rem, 100vw - 1.5rem); max-width: none; overflow-wrap: anywhere; }
.editor form { max-width: none; }
.editor .pair { display: grid; grid-template-columns: repeat(2, minmax(0, 1fr)); gap: 0.75rem; }
.editor :is(input, select) { min-width: 0; }
.editor .preview { min-height: 5.2rem; padding: 0.7rem 0.9rem; border-radius: 0.5rem; background: var(--stale-soft); }
.editor .preview strong { color: var(--stale-ink); }
