@import "stet/look";
@palette { color: #e9b44c; gray: cool }

:root {
  --font-size: 14px;
  --font-heading: "Iowan Old Style", "Palatino Linotype", Georgia, "Liberation Serif", serif;
  --cream: #f6ead0;
  --ink: #121a24;
}

body { margin: 0; }

main {
  display: grid;
  grid-template: "header header" auto "map panel" minmax(0, 1fr) "timeline panel" auto / minmax(0, 1fr) 320px;
  height: 100dvh;
  background: var(--ink);
  --ticket-room: 45dvh;
  --ticket-font-size: 15px;
}

/* The ticket has room of its own, off the map, so that it can't cover an acorn. */
.side { grid-area: panel; display: flex; flex-direction: column-reverse; min-height: 0; }

main > header { grid-area: header; display: flex; align-items: center; gap: 0.3rem 1.5rem; padding: 0.4rem 1rem; }
h1, h2 { margin: 0; font-family: var(--font-heading); font-weight: 400; color: var(--cream); }
h1 { font-size: 1.45rem; font-style: italic; white-space: nowrap; }
h2 { font-size: 1.5rem; }
.solved::after { content: " ✓"; color: #b6f24a; }
main > header > .end { display: flex; margin-left: auto; }
dialog.roomy { width: min(52rem, 94vw); max-width: none; }
.advice li { margin-bottom: 0.5em; }

@media (max-width: 860px) {
  h1 { font-size: 1.15rem; }
}

@media (max-width: 860px) and (orientation: portrait), (max-width: 720px) {
  main { grid-template: "header" auto "map" min(75vw, 70dvh) "timeline" auto "panel" 1fr / minmax(0, 1fr); height: auto; min-height: 100dvh; }
  main { --ticket-room: 14.5rem; --ticket-font-size: 12px; }
  .side { flex-direction: column; align-self: start; background: var(--ink); }

  /* The map gives up as much height as it takes to have the ticket on the first screen. */
  main:has(article) { grid-template-rows: auto minmax(15rem, min(75vw, 70dvh)) auto minmax(var(--ticket-room), 1fr); height: 100dvh; }

  /* The answer changes as the player builds, which mustn't move the controls below it. */
  .question { height: var(--full-height); }
  main > header { flex-wrap: wrap; gap: 0; }
  [role=tablist] { order: 1; width: 100%; }
}
