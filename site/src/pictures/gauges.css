.level { stroke: var(--faint); stroke-width: 1; stroke-dasharray: 2 3 }
.caption { fill: var(--faint); font: italic 13px var(--font-heading); text-anchor: middle }
.band { fill: #ffffff12 }
.row-name { fill: var(--chalk); font: 16px var(--font-heading); text-anchor: middle }

/* The figures are spaced by Arial's widths, and none of these is wider. */
.gauge { font-family: Arial, Helvetica, "Liberation Sans", Roboto, sans-serif }
.gauge { fill: #c9bd8b; font-variant-numeric: tabular-nums; text-anchor: middle }
.gauge.even { fill: var(--leaf) }
.gauge.worst { fill: var(--rust); font-weight: 700 }

.flag { fill: #b23a1e }
.flag .pole { stroke: #b23a1e; stroke-width: 1.6 }
.flag text { fill: #fff6e5; font-size: 13px; font-weight: 600; letter-spacing: 0.04em; text-anchor: middle }

/* A stone of several lines is drawn smaller. */
.caption.stacked, .flag.stacked text { font-size: 15px; letter-spacing: 0 }
