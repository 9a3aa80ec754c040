.light, .shadow { fill: none; stroke-width: 2 }
.light { stroke: #fffaeb; opacity: 0.7 }
.shadow { stroke: #5c4c33; opacity: 0.38 }
