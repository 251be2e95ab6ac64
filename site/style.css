@import "stet/look";

@palette { color: #256b47; gray: warm }

:root {
  --font-heading: "Iowan Old Style", "Palatino Linotype", Palatino, "Liberation Serif", serif;
  --paper: light-dark(#f8f4ea, #151813);
  --leaf: #4c9a62;
  --leaf-wash: light-dark(#e0f1e1, #1f3a28);
  --leaf-text: light-dark(#1c5c35, #a5e0b5);
  --heat: light-dark(#b3321c, #ff9c85);
  --frost: light-dark(#1f66a8, #8cc4f5);
}

:root, body { background: var(--paper); }
p, h1, h2, h3 { margin: 0; }
h2, h3 { font-family: var(--font-heading); }

/* A column, a stay and a band of the chart all take their color from their temperature. */
.icy { --tone: #3f93dc; }
.cold { --tone: #3fb0b8; }
.mild { --tone: #c5ae45; }
.warm { --tone: #ee8637; }
.hot { --tone: #e0442e; }

.page { max-width: 100rem; margin-inline: auto; padding: 0.9rem 1.25rem 2rem; }
.screen { display: grid; grid-template-columns: 100%; gap: 0.7rem; }
.masthead { display: flex; flex-wrap: wrap; gap: 0.5rem 1rem; align-items: center; margin-bottom: 0.9rem; }
.masthead h1 { display: flex; gap: 0.4rem; align-items: center; font-size: 1.6rem; }
.masthead img { width: 1.8rem; }

/* The card draws its own box, so extra/sortable's row only holds it, with the handle in a corner. */
.cards > li { position: relative; margin: 0; padding: 0; border: 0; border-radius: 0.75rem; }
.cards > li > button { position: absolute; z-index: 1; inset: auto 0.2rem 0.25rem auto; }

.intro { display: flex; flex-wrap: wrap; gap: 0.7rem; align-items: center; justify-content: space-between; }
.ledger { padding: 0.3rem 1rem; border: 1px solid var(--border); border-radius: 1rem; background: var(--background); }
.ledger button.icon { min-width: 2.2rem; min-height: 2.2rem; margin-inline: 0; }
.board-top { display: flex; flex-wrap: wrap; gap: 0.7rem; align-items: center; }
.board-top > section { flex: 1 1 32rem; }
.tools { display: flex; flex-wrap: wrap; gap: 0.4rem; }
.welcome { padding: 0.9rem 1rem; border-radius: 1rem; background: var(--leaf-wash); }

/* A customer's label can be one long word, and shows in all of these. */
.cities, .loss, .advice :is(h2, p), .destination, .family, .toasts, dialog h2, .confirm p { overflow-wrap: anywhere; }

.form-dialog { width: 36rem; }
.form-dialog h2 { font-size: 1.4rem; }
.form-dialog h3 { font-size: 1.1rem; }
.fields { display: grid; grid-auto-flow: column; grid-auto-columns: minmax(0, 1fr); gap: 0.7rem; align-items: end; }

.card-sheet { width: 37rem; max-width: 100vw; }
.card-sheet[open] { display: grid; grid-template-columns: 100%; grid-auto-rows: max-content; gap: 1.1rem; }
.card-sheet > * { margin: 0; }
.card-sheet > header { display: flex; flex-wrap: nowrap; gap: 0.7rem; align-items: center; }
.card-sheet > header > button { margin-inline-start: auto; }
.card-sheet > section { display: grid; gap: 0.4rem; }
.card-sheet h2 { font-size: 1.6rem; overflow-wrap: anywhere; }
.card-sheet h3 { font-size: 1.15rem; overflow-wrap: anywhere; }
.card-sheet :is(ul, ol) { margin: 0; padding: 0; list-style: none; }
.card-sheet .segmented { width: 100%; }
.card-sheet .segmented > button { flex: 1; padding-inline: 0.3rem; }

@media (width < 32rem) {
  .page { padding-inline: 0.6rem; }
  .masthead { justify-content: space-between; column-gap: 0.3rem; }
  .masthead h1 { gap: 0.1rem; font-size: 1.1rem; order: -2; }
  .masthead img { width: 1.4rem; }
  .masthead .segmented { order: -1; }
  .masthead [role="tablist"] { gap: 0.9rem; }
}
