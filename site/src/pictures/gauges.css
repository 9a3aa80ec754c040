.level { stroke: var(--faint); stroke-width: 1; stroke-dasharray: 2 3 }
.caption { fill: var(--faint); font: italic 13px var(--font-heading); text-anchor: middle }
.band { fill: #ffffff12 }
.row-name { fill: var(--chalk); font: 16px var(--font-heading); text-anchor: middle }

/* The figures are spaced by Arial's widths, and none of these is wider. */
.gauge { font-family: Arial, Helvetica, "Liberation Sans", Roboto, sans-serif }
.gauge { fill: #c9bd8b; font-variant-numeric: tabular-nums; text-anchor: middle }
.gauge.even { fill: var(--leaf) }
.gauge.worst { fill: var(--rust); font-weight: 700 }

/* A stone of stacked lines is drawn smaller. */
.caption.stacked { font-size: 15px; letter-spacing: 0 }
