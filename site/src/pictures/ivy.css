.vine { fill: none; stroke: #3d3020; stroke-width: 2; stroke-linejoin: round }
.leaf { stroke: #14240f; stroke-width: 0.4 }
