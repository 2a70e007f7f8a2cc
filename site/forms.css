dialog.editor { width: min(38rem, 100vw - 1.5rem); max-width: none; overflow-wrap: anywhere; }
.editor form { max-width: none; }
.editor .pair { display: grid; grid-template-columns: repeat(2, minmax(0, 1fr)); gap: 0.75rem; }
.editor :is(input, select) { min-width: 0; }
.editor .preview { min-height: 5.2rem; padding: 0.7rem 0.9rem; border-radius: 0.5rem; background: var(--stale-soft); }
.editor .preview strong { color: var(--stale-ink); }

.editor fieldset { display: grid; gap: 0.35rem; min-width: 0; margin: 0; padding: 0; border: 0; }
.editor textarea { width: 100%; max-height: 12rem; margin-bottom: 0.35rem; font-family: monospace; }
.editor .add { justify-self: start; }
.entry { display: flex; gap: 0.4rem; align-items: end; }
.entry > input, .entry:where(.aside) > span { flex: 1; width: 0; }
.entry > .hour { flex: 0 0 min(7.5rem, 20vw); }
.entry > button { flex: 0 0 2rem; width: 2rem; min-width: 0; }
.entry.aside { padding-inline-end: 2.4rem; }
