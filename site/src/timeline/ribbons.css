/* --rows is how many braids share a gap between the lanes. */
.highlight { stroke: var(--highlighter); stroke-width: calc(32px / var(--rows)) }
.highlight.faint { opacity: 0.4 }
.named { stroke: var(--ink); stroke-width: 2.2 }
.ribbon { fill: var(--pen) }
.strand { stroke: var(--pen); stroke-width: calc(5px / var(--rows)) }
.gap { stroke: var(--paper); stroke-width: calc(7px / var(--rows)); stroke-linecap: butt }
.bead-edges { stroke: var(--ink); stroke-width: calc(11px / var(--rows)) }
.beads { stroke: color-mix(in srgb, var(--pen) 75%, white); stroke-width: calc(6.5px / var(--rows)) }
.crowded .strand { stroke-width: min(2.5px, 5px / var(--rows)) }
.crowded .gap { stroke-width: min(3.5px, 7px / var(--rows)) }

/* This wash tapers off as the rack settles after the ladle has tipped. */
.wake { fill: var(--water); opacity: 0.28 }
