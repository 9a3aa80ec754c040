.tuft { stroke-linecap: round }
.deep { stroke: #12290a; opacity: 0.24 }
.bright { stroke: #eaf7a6; opacity: 0.26 }

.moss { fill: currentColor }

/* A dotted line round the patch makes its edge lumpy. */
.fringe {
  fill: none;
  stroke: currentColor;
  stroke-width: 3;
  stroke-linecap: round;
  stroke-dasharray: 0 2.4 0 3.9 0 1.7 0 5.2;
}
