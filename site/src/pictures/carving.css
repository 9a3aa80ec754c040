/* Whatever draws a letter sets --shade and --lit, the colors of a groove's two walls. */
.facet {
  color: color-mix(in oklab, var(--lit) var(--tone), var(--shade));
  fill: currentColor;
  /* The hairline hides the seams between facets. */
  stroke: currentColor;
  stroke-width: 0.35;
  stroke-linejoin: round;
}

.lip {
  fill: none;
  stroke: #f3ead4;
  stroke-width: 1.6;
  stroke-linejoin: round;
  translate: 0.3px 0.4px;
}
