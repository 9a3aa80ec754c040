.crack { fill: none; stroke: #2c261b; stroke-width: 1.2; stroke-linejoin: bevel; opacity: 0.8 }

.shadow { fill: #453c2c; translate: -1.6px -1.4px }
.glint { fill: #e6dcc0; translate: 1.2px 1px }
.scar { fill: #b1a486 }
.deeper { fill: #9b8e72 }
