/* The sky sets --land, which each ridge fades from toward the haze. */
.hills.far { fill: color-mix(in oklab, var(--land) 28%, var(--haze)) }
.hills.middle { fill: color-mix(in oklab, var(--land) 55%, var(--haze)) }
.hills.near { fill: color-mix(in oklab, var(--land) 88%, var(--haze)) }
.cypress { fill: color-mix(in oklab, #22331f 82%, var(--haze)) }
.earth, .grass { fill: var(--earth) }
