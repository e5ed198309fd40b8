@import "stet/look";

@palette { color: #e9b44c; gray: cool }

:root {
  --font-heading: "Iowan Old Style", "Palatino Linotype", Palatino, Georgia, "Liberation Serif", serif;
  --radius: 10px;

  --night: #0e1a20;
  --panel: #16262e;
  --edge: #2a4049;
  --paper: #f7efdb;
  --ink: #241c14;
  --gold: #f0bb52;
  --green: #7fdca4;
  --skin: #f3c3a1;
  --red: #b82f27;
}

html, body { background: var(--night) }

/* A notice that lengthens the page mustn't bring in a scrollbar, and shift the keys. */
html { scrollbar-gutter: stable }

main {
  display: grid;
  grid-template-columns: minmax(0, 1fr) 20rem;
  gap: 12px 16px;
  max-width: 84rem;
  margin: 0 auto;
  padding: 10px 20px 8px;
  outline: none;
  background: none;
}

h1, h2, p { margin: 0 }
h1 { color: var(--paper); font-size: 1.75rem }
h2 { color: var(--paper); font: 700 1.15rem/1.3 var(--font-heading) }

main > :is(.masthead, .alert, .primer) { grid-column: 1 / -1 }

.masthead { display: flex; flex-wrap: wrap; align-items: baseline; gap: 0 16px }
.masthead p { flex: 1 1 16rem; color: var(--muted-foreground) }

.invitation { display: flex; flex-wrap: wrap; align-items: center; gap: 8px }

.volume { display: flex; align-items: center; align-self: center; gap: 8px }
.volume input { width: 7rem; margin: 0 }

.instrument, .lessons { display: grid; grid-template-columns: minmax(0, 1fr); gap: 12px }
.instrument { align-content: start }

.panel {
  display: grid;
  align-content: start;
  gap: 8px;
  padding: 10px 12px;
  border: 1px solid var(--edge);
  border-radius: var(--radius);
  background: var(--panel);
}

.primer {
  display: grid;
  grid-template-columns: repeat(auto-fit, minmax(17rem, 1fr));
  gap: 8px 28px;
  color: var(--muted-foreground);
  font-size: 0.85rem;
}

.primer b { color: var(--paper) }

@media (max-width: 1020px) {
  main { grid-template-columns: minmax(0, 1fr) }
  .lessons { grid-template-columns: repeat(auto-fit, minmax(17rem, 1fr)) }
}

@media (max-width: 640px) {
  main { padding: 8px }
  h1 { flex: 1; font-size: 1.4rem }
  .masthead p { flex-basis: 100%; order: 1; font-size: 0.8rem }
  .volume input { width: 5rem }
}

/* A phone that's held sideways. The stage, the gauges, the keys and the guide have this query too. */
@media (orientation: landscape) and (max-width: 1020px) and (max-height: 500px) {
  main { gap: 4px; padding: 4px 8px 8px }
  h1 { flex: none; font-size: 1.1rem }
  .masthead { flex-wrap: nowrap; align-items: center; height: 2rem }
  .masthead p { flex: 1; order: 0; font-size: 0.7rem; line-height: 1.15 }
  .volume input { width: 5rem; height: 2rem }
  .instrument { gap: 6px }
  .lessons { margin-block: 8px }
}

@media (pointer: coarse), (max-width: 640px) {
  .keyboard-only { display: none }
}
