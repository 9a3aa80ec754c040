.scene {
  display: flex;
  flex: 1 0 auto;
  align-items: end;
  overflow: auto hidden;
  user-select: none;
}

/* The picture fills the width, unless that would make it too tall, or its letters too small to hold. */
.board {
  position: relative;
  flex: none;
  width: clamp(var(--units) * 0.5px, 100%, var(--units) * max((100vh - var(--bars)) / var(--units-high), 0.75px));
  margin-inline: auto;
}

/*
 * Stacked lines are never drawn so small that a join button has to leave the row under its own.
 * That's why this is in rem, as the buttons are.
 */
.board.stacked {
  width: clamp(var(--units) * 0.041rem, 100%, var(--units) * (100vh - var(--bars)) / var(--units-high));
}

.board > :global(svg) { display: block; width: 100%; height: auto; overflow: visible }
.board > :global(svg:not(.backdrop)) { position: absolute; inset: 0 }
.backdrop, .slab { will-change: transform }

/* A finished stone is shown whole. With no gauges in the earth, it sinks to show more sky. */
.board.finished { max-width: 100%; translate: 0 var(--sink) }

@media (prefers-reduced-motion: no-preference) {
  .board { transition: translate 0.9s ease-in-out }
}
