.stains { will-change: opacity }

/* The letters are painted red, as the Romans did, and then fade to bare stone and wear shallow. */
.letters {
  --shade: color-mix(in oklab, color-mix(in oklab, #332c22 var(--worn), #1d150d) var(--faded), #6b1407);
  --lit: color-mix(in oklab, color-mix(in oklab, #7b7159 var(--worn), #a08a64) var(--faded), #d9603b);
}

@media (prefers-reduced-motion: no-preference) {
  .letter { animation: cut 0.35s backwards }
  .edges { animation: cut 0.6s 1.2s backwards }
}

@keyframes cut {
  from { opacity: 0 }
}

.lichen { opacity: 0.8 }
.pale { stroke: #d5ddc6 }
.gold { stroke: #c79a36 }
