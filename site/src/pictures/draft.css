.guide { fill: none; stroke: #7a6a4c; stroke-width: 0.6; opacity: 0.6 }
.margins { stroke: #b23a1e; stroke-width: 1.2; stroke-dasharray: 5 3; opacity: 0.85 }

.letter { --shade: #1a120b; --lit: #8d7651 }
.letter.off-stone { --shade: #7d1d0c; --lit: #f0805a }

/* Two gaps meet above and below a small letter or a point. */
.seam { stroke: #ddd1b4; stroke-width: 1.6 }
