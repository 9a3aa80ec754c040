.stains { will-change: opacity }

/* The letters are painted red, as the Romans did, and then fade to bare stone and wear shallow. */
.letters {
  --shade: color-mix(in oklab, color-mix(in oklab, #332c22 var(--worn), #1d150d) var(--faded), #6b1407);
  --lit: color-mix(in oklab, color-mix(in oklab, #7b7159 var(--worn), #a08a64) var(--faded), #d9603b);
  --lip: color-mix(in oklab, #cdc6ab var(--worn), #f3ead4);
}

@media (prefers-reduced-motion: no-preference) {
  .letter { animation: cut 0.35s backwards }
}

@keyframes cut {
  from { opacity: 0 }
}

.crack { fill: none; stroke: #2c261b; stroke-width: 1.3; stroke-linejoin: bevel; opacity: 0.8 }
.lichen { opacity: 0.8 }
.pale { stroke: #d5ddc6 }
.gold { stroke: #c79a36 }
.pit-shadow { stroke: #4a4131; translate: -1.2px -1.2px }
.pit { stroke: #b5a888 }
