@import "stet/look";

/* The color is that of a red-brown varnish. */
@palette { color: #9a3f17; gray: warm }

:root {
  --font-heading: "Iowan Old Style", "Palatino Linotype", Palatino, Georgia, "Liberation Serif", serif;
  --radius: 8px;
  --paper: light-dark(#f7f1e6, #17130f);
  --spruce: light-dark(#f0dcb2, #c9ae7c);
  --spruce-dark: light-dark(#c99f5c, #99763f);
  --clear: light-dark(#2c6a52, #74c4a1);
  --close: light-dark(#8f5d00, #e5b454);
}

html, body { background: var(--paper) }
h2 { font-family: var(--font-heading); letter-spacing: 0 }

.page {
  display: grid;
  grid-template-columns: 17.5rem minmax(0, 1fr);
  gap: 1rem 2rem;
  align-items: start;
  max-width: 88rem;
  margin-inline: auto;
  padding: 1.25rem 2rem 3rem;
}

.masthead { grid-column: 1 / -1; display: flex; flex-wrap: wrap; gap: 0.75rem 1rem; align-items: center }
.masthead hgroup { flex: 1 1 16rem }
.masthead h1 { font-size: 1.9rem; letter-spacing: 0 }
.controls { display: grid; grid-template-columns: minmax(0, 1fr); gap: 0.9rem }
.fold { display: none }
main, .screen { display: grid; grid-template-columns: minmax(0, 1fr); gap: 1rem; padding: 0; margin: 0 }
.above { display: flex; flex-wrap: wrap; justify-content: space-between; align-items: center; gap: 0.5rem 1.5rem }

.size-caution, .chosen { margin: 0 }
.chosen { overflow-wrap: anywhere }
.shelf-notice { margin: 0; color: var(--muted-foreground) }

.unsaved { position: sticky; top: 0; z-index: 5; display: flex; gap: 1rem; align-items: center; justify-content: center; margin: 0; border-radius: 0 }
.unsaved p { margin: 0 }
.unsaved button { flex: none }

.panel {
  display: grid;
  grid-template-columns: minmax(0, 1fr);
  gap: 0.75rem;
  padding: 1.1rem 1.25rem;
  border: 1px solid var(--border);
  border-radius: 12px;
  background: var(--card);
}

.panel h2 { margin: 0; font-size: 1.35rem }
.panel.start { justify-items: start; padding-block: 1.75rem }
.panel p { margin: 0 }
.panel hgroup { overflow-wrap: anywhere }
.input input { min-width: 0; width: 100% }

.panel tr { --row-background: var(--card) }

/* The figures stay level with the billet that's set aside, and not with a used one below it. */
.overview tr:has(.used) > * { vertical-align: baseline }

@media screen and (width >= 56rem) {
  /* The controls stay in reach while the plots scroll. The padding leaves room for focus rings. */
  aside { position: sticky; top: 0.5rem; max-height: calc(100dvh - 3.5rem); overflow-y: auto; margin: -4px; padding: 4px; scrollbar-width: thin }
}

@media print {
  .page { print-color-adjust: exact }
  .panel { break-inside: avoid }
  .masthead > :not(hgroup) { display: none }
}

@media (width < 56rem) {
  .fold { display: flex; justify-content: start; width: 100%; height: auto; padding-block: 0.5rem; text-align: start; white-space: normal; overflow-wrap: anywhere }
  .controls.folded { display: none }
  .page { display: flex; flex-direction: column; align-items: stretch; gap: 0.75rem; padding: 1rem 0.75rem 2rem }

  /* The open instrument's name stays in sight all the way down the page. */
  aside { display: contents }
  html { scroll-padding-top: 4.5rem }
  .panel { padding: 1rem 0.85rem }
}

/* The dialogs for a billet and for the favorite. */
dialog.editor { width: min(44rem, 100vw - 1.5rem); max-width: none }
.editor form { max-width: none; gap: 1rem }
.editor h2 { font-size: 1.5rem; overflow-wrap: anywhere }
.editor fieldset { display: grid; gap: 0.5rem; min-width: 0 }
.editor .row { --gap: 0.4rem 1.5rem }
.editor legend { font: 600 1.05rem var(--font-heading) }
.editor fieldset > small { color: var(--muted-foreground) }
.fields { display: grid; grid-template-columns: repeat(auto-fit, minmax(7rem, 1fr)); gap: 0.6rem; align-items: start }
.fields.two { grid-template-columns: repeat(auto-fit, minmax(15rem, 1fr)) }

.preview {
  display: flex;
  flex-wrap: wrap;
  align-items: center;
  gap: 0.25rem 1rem;
  min-height: 2.75rem;
  padding: 0.4rem 0.75rem;
  border-radius: var(--radius);
  background: var(--paper);
}

.preview p { flex: 1 1 14rem; margin: 0 }
