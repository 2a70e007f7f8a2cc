@import "stet/look";
@import "./forms.css";
@import "./map.css";

@palette { color: #12877f; gray: warm; buttons: ink }

:root {
  --font-heading: "Iowan Old Style", Charter, "Palatino Linotype", Cambria, "Liberation Serif", serif;
  --paper: light-dark(#f7f4ee, #161514);
  --sound: light-dark(#12877f, #3cbfb2);
  --sound-ink: light-dark(#0b6a63, #6fd8cc);
  --sound-soft: light-dark(#e3f3f0, #15302d);
  --stale: light-dark(#dd4a2f, #f47a5e);
  --stale-ink: light-dark(#b8341b, #ff9a82);
  --stale-soft: light-dark(#fdece6, #3a1f18);
  --redone: light-dark(#b3ada3, #6b665f);
}

html, body { background: var(--paper); }
p, h1, h2, h3 { margin: 0; }

.page { max-width: 100rem; margin-inline: auto; padding: 0 clamp(0.75rem, 2vw, 2rem) 2rem; }
.page > main { overflow-wrap: anywhere; }

.masthead {
  display: flex;
  flex-wrap: wrap;
  gap: 0.5rem 1rem;
  align-items: center;
  justify-content: space-between;
  padding-block: 0.7rem;
  border-bottom: 1px solid var(--border);
}

.masthead h1 { display: flex; gap: 0.5rem; align-items: center; font-size: 1.25rem; }
.toolbar { justify-content: space-between; }
.masthead h1 svg { color: var(--sound); }

.notebook-menu { --popover-width: 18rem; padding: 0.35rem; }
.notebook-menu button { display: flex; justify-content: start; width: 100%; }

.workspace { display: grid; grid-template-columns: minmax(0, 1fr) 23rem; gap: 1rem; align-items: start; }

.workspace > * {
  padding: 1rem 1.1rem;
  border: 1px solid var(--border);
  border-radius: 0.75rem;
  background: var(--card);
}

.records { --background: var(--card); position: relative; }
.records .hint { position: absolute; inset: 1.45rem 1.1rem auto auto; }
.records [role="tabpanel"] { display: grid; grid-template-columns: minmax(0, 1fr); gap: 0.6rem; margin: 0; padding-top: 0.75rem; }
.records table { overflow-wrap: normal; }

/* The inspector shows the plan, a figure or a run, and these rules are for all three. */
.inspector, .inspector section { display: grid; grid-template-columns: minmax(0, 1fr); gap: 1rem; }
.inspector { outline: none; }
.inspector section { gap: 0.5rem; }
.inspector h2, dialog h2 { font: 600 1.45rem / 1.2 var(--font-heading); }

.inspector h3 {
  color: var(--muted-foreground);
  font: 600 0.72rem var(--font-sans);
  letter-spacing: 0.06em;
  text-transform: uppercase;
}

.line { display: flex; gap: 0.75rem; align-items: baseline; justify-content: space-between; }
.tags { display: flex; flex-wrap: wrap; gap: 0.25rem; align-items: center; }
.tags > .link { margin-inline-end: 0.75rem; }
.mark { justify-self: start; }
.exemption { display: grid; gap: 0.3rem; justify-items: start; }
.mismatch { color: var(--warning); font-size: 0.85rem; }
.aside { color: var(--muted-foreground); font-size: 0.8rem; }

/* Whichever panel is shorter stays in sight while the other scrolls. */
@media screen and (width > 62rem) {
  .workspace > * { position: sticky; top: 0.75rem; }
  .inspector { max-height: calc(100dvh - 1.5rem); overflow-y: auto; }
}

@media (width <= 62rem) {
  .workspace { grid-template-columns: minmax(0, 1fr); }
}

@media (width < 40rem) {
  .toolbar .row, .toolbar .primary { flex: 1 0 auto; }
  .toolbar [aria-haspopup] { margin-inline-start: auto; }
}
