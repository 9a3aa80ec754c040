.flag { fill: #b23a1e }
.flag .pole { stroke: #b23a1e; stroke-width: 1.6 }
.flag text { fill: #fff6e5; font-size: 13px; font-weight: 600; letter-spacing: 0.04em; text-anchor: middle }

/* A stone of stacked lines is drawn smaller. */
.flag.stacked text { font-size: 15px; letter-spacing: 0 }
