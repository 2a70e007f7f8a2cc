dialog.editor {
  width: min(38rem, 100vw - 1rem);
  max-width: none;
  padding: clamp(0.75rem, 3vw, 1.5rem);
  padding-bottom: 0;
  scroll-padding-bottom: 9rem;
  overflow-wrap: anywhere;
}

/* However long a form is, its problem and its buttons stay in sight. */
.editor footer { position: sticky; bottom: 0; flex-wrap: wrap; padding-bottom: 1rem; background: var(--popover); }
.editor footer .alert { flex-basis: 100%; }

.editor form { max-width: none; }
.editor .pair { display: grid; grid-template-columns: repeat(2, minmax(0, 1fr)); gap: 0.75rem; }
.editor :is(input, select) { min-width: 0; }
.editor .preview { min-height: 5.2rem; padding: 0.7rem 0.9rem; border-radius: 0.5rem; background: var(--stale-soft); }
.editor .preview strong { color: var(--stale-ink); }

.editor fieldset { display: grid; gap: 0.35rem; min-width: 0; margin: 0; padding: 0; border: 0; }
.editor textarea { width: 100%; max-height: 12rem; margin-bottom: 0.35rem; font-family: monospace; }
.editor .add { justify-self: start; }
.entry { display: flex; gap: 0.4rem; align-items: end; }
.entry > input, .entry:where(.aside) > span { flex: 1; width: 0; }
.entry > :first-child { flex: 1.6; }
.entry > .hour { flex: 0 0 min(7.5rem, 17vw); }
.entry > button { flex: 0 0 2rem; width: 2rem; min-width: 0; }
.entry.aside { padding-inline-end: 2.4rem; }
