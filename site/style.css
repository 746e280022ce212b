@import "stet/look";

@palette { color: #1f55b8; gray: warm }

:root {
  --font-heading: Georgia, "Liberation Serif", serif;
  --desk: light-dark(#ece7dd, #191816);
}

/* Each kind of block has a color, and a sign in that color. */
.addition { --tint: #1d7f4e }
.subtraction { --tint: #c4501a }
.division { --tint: #2a63c9 }
.fractions { --tint: #8746b8 }

.sign {
  display: grid;
  flex: none;
  place-items: center;
  width: 2rem;
  height: 2rem;
  border-radius: 0.55rem;
  color: white;
  background: var(--tint);
  font: 700 1.25rem / 1 Arial, Helvetica, sans-serif;
}

.top-bar { display: flex; gap: 0.25rem; align-items: center; padding: 0.5rem 1rem; border-bottom: 1px solid var(--border) }
.top-bar h1 { margin: 0 auto 0 0; font-size: clamp(0.8rem, 3vw, 1.25rem); line-height: 1.1 }

.sidebar { position: relative; display: grid; gap: 1.25rem; align-content: start; padding: 1rem }
.sidebar section { display: grid; grid-template-columns: minmax(0, 1fr); gap: 0.5rem }
.sidebar h2 { margin: 0; font-size: 1rem }

.setting { display: grid; grid-template-columns: 6.6rem minmax(0, 1fr); gap: 0.15rem 0.5rem; align-items: center }
.setting, .sidebar label { font-size: 0.82rem; font-weight: 400 }
.setting > * { grid-column: auto }
.setting small { grid-column: 2; color: var(--muted-foreground); font-size: 0.72rem; line-height: 1.25 }
.setting .segmented { display: flex; width: 100% }
.setting .segmented button { flex: 1 1 auto; min-width: 0; padding-inline: 0; font-size: 0.8rem }

/* In a wide window, the sidebar and the desk stand side by side and scroll by themselves. */
@media screen and (min-width: 56rem) {
  .app { display: grid; grid-template: auto minmax(0, 1fr) / 27rem minmax(0, 1fr); height: 100dvh }
  .top-bar { grid-column: 1 / -1 }
  .sidebar, .desk { overflow-y: auto }
  .sidebar { border-right: 1px solid var(--border) }
  .desk { scroll-padding-bottom: 16rem }
}

.printout { display: none }

/* The empty boxes take the place of the browser's own date and address. */
@page {
  size: portrait;
  margin: 12mm;

  @top-center { content: "" }
  @bottom-center { content: "" }
}

@media print {
  /* The look pads the body to make room for a notice, which could spill onto another sheet. */
  body { padding: 0 }
  .app { display: none }
  .printout { display: block }
}
