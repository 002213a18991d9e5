@import "stet/look";

@palette { color: #176b5c; gray: warm }

:root {
  --font-heading: "Iowan Old Style", Georgia, "Noto Serif", "Liberation Serif", serif;
  --marigold: #ffe29a;
  --desk: light-dark(#e9e2d4, #26231e);
}

/* The plan and the paper each scroll by themselves. */
@media screen {
  .app { height: 100dvh }
  .app, .editor, .preview { display: grid; grid-template: auto minmax(0, 1fr) / minmax(0, 1fr) }
  .pane-body { position: relative; overflow-y: auto }
}

.preview { background: var(--desk) }

.pane-bar {
  display: flex;
  align-items: center;
  justify-content: space-between;
  gap: 0.75rem;
  min-height: 3.5rem;
  padding: 0.5rem 1.5rem 0;
}

.pane-bar [role=tablist] { flex: 1; min-width: 0; margin: 0 }
.pane-bar > button { flex: none }
.pane-body { margin: 0; padding: 1.25rem 1.5rem 3rem }

.editor .pane-body > * + * { margin-top: 1.25rem }

.intro h2 { margin: 0; font-family: var(--font-heading); font-size: 1.5rem }
.intro p { margin: 0.35rem 0 0; color: var(--muted-foreground) }

.group-card {
  border: 1px solid var(--border);
  border-radius: var(--radius);
  background: var(--card);
}

.group-card > header {
  display: flex;
  align-items: center;
  gap: 0.25rem;
  min-height: 3rem;
  padding: 0.6rem 0.5rem 0.6rem 1rem;
}

.group-card > header > :first-child { flex: 1; min-width: 0 }
.group-card h3 { margin: 0; font-size: 1rem; overflow-wrap: anywhere }

.group-card:has(table) { --row-background: var(--card); overflow: clip }
.group-card table { padding-inline: 1rem; border-collapse: separate; border-spacing: 0 }
.group-card tr:last-child td { border-bottom: 0 }

.titled { display: grid; justify-items: start; white-space: normal; overflow-wrap: anywhere }
.titled b { font-weight: 550 }
.titled small { font-weight: 400; color: var(--muted-foreground) }

.row-buttons { display: flex; justify-content: end }

.form-dialog { width: min(38rem, 100vw - 1.5rem); max-width: none }

/* A field that's scrolled into view brings the hint below it too. */
.form-dialog { scroll-padding-bottom: 4.5rem }

.form-dialog .alert { margin: 0 }
.field { display: grid; gap: 0.35rem }
.field small, .field-pair > small { color: var(--muted-foreground) }

.field-pair {
  display: grid;
  grid-template-columns: minmax(0, 3fr) minmax(0, 2fr);
  align-items: start;
  gap: 0.35rem 0.75rem;
}

.field-pair > small { grid-column: 1 / -1 }

@media (width < 32rem) {
  .field-pair { grid-template-columns: minmax(0, 1fr); row-gap: 0.6rem }
}

.box-names { color: var(--primary-text); font-weight: 650 }

@media screen and (width < 60rem) {
  .pane-bar, .pane-body { padding-inline: 1rem }
}

.empty-paper {
  display: grid;
  place-content: center;
  aspect-ratio: 210 / 297;
  max-height: 70dvh;
  width: 100%;
  padding: 2rem;
  border: 2px dashed var(--input);
  color: var(--muted-foreground);
  text-align: center;
}

/* Paper is measured in --mm, which scales it to fit the screen and is a true millimetre in print. */
.papers {
  container-type: inline-size;
  display: grid;
  gap: 1.5rem;
  max-width: 60rem;
  margin-inline: auto;
}

.paper {
  --mm: calc(100cqw / 210);
  --rule: max(1px, calc(0.3 * var(--mm)));
  --ink: #1a1a1a;
  --pen: #1d43b5;
  width: calc(210 * var(--mm));
  padding: calc(10 * var(--mm));
  background: white;
  color: var(--ink);
  color-scheme: light;
  /* Boxes are sized for labels in a font of Arial's widths. */
  font-family: Arial, "Liberation Sans", Helvetica, sans-serif;
  font-size: calc(3.2 * var(--mm));
  line-height: 1.2;
  box-shadow: 0 1px 2px #0003, 0 8px 28px #0002;
}

.paper :is(h2, h3, h4, p) { margin: 0; color: inherit; line-height: 1.2; overflow-wrap: anywhere }
.paper h2 { font-size: calc(5.6 * var(--mm)) }
.paper h2.long { font-size: calc(4 * var(--mm)) }

@page { size: A4; margin: 10mm }

@media print {
  .editor, .pane-bar, .toasts { display: none }
  .preview, .pane-body { padding: 0; background: none }
  .papers { display: block; max-width: none }
  .paper { --mm: 1mm; width: 190mm; padding: 0; box-shadow: none }
}
