.handle {
  all: unset;
  position: absolute;
  z-index: 1;
  box-sizing: border-box;
  border-radius: 5px;
  cursor: grab;
  touch-action: none;
}

/* A small letter or a point may be inside another letter's box, and has to be reached there. */
.handle.slight { z-index: 2 }

.handle:active { cursor: grabbing }
.handle:hover { box-shadow: 0 0 0 1.5px #1d4f8f66 }
.handle[aria-pressed="true"] { box-shadow: 0 0 0 2px #1d4f8fcc }

@media (forced-colors: active) {
  .handle[aria-pressed="true"] { outline: 2px solid Highlight }
}
