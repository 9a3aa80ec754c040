.handle {
  all: unset;
  position: absolute;
  box-sizing: border-box;
  border-radius: 5px;
  cursor: grab;
  touch-action: none;
}

/* A small letter or a point may be inside another letter's box, and has to be reached there. */
.handle.slight::before { content: ""; position: absolute; inset: 0; z-index: 1 }

/* A letter's silhouette lies over every box, so a press on a letter never takes its neighbor. */
.handle svg { position: absolute; inset: 0; z-index: 2; width: 100%; height: 100%; overflow: visible; pointer-events: none }
.handle path { fill: none; stroke: none; pointer-events: fill }

.handle:active { cursor: grabbing }
.handle:hover { box-shadow: 0 0 0 1.5px #1d4f8f66 }
.handle[aria-pressed="true"] { box-shadow: 0 0 0 2px #1d4f8fcc }

@media (forced-colors: active) {
  .handle[aria-pressed="true"] { outline: 2px solid Highlight }
}
