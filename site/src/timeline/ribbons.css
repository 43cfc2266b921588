.highlight { stroke: var(--highlighter); stroke-width: 32 }
.ribbon { fill: var(--pen) }
.strand { stroke: var(--pen); stroke-width: 5 }
.gap { stroke: var(--paper); stroke-width: 7; stroke-linecap: butt }
.bead-edges { stroke: var(--ink); stroke-width: 11 }
.beads { stroke: color-mix(in srgb, var(--pen) 75%, white); stroke-width: 6.5 }
.crowded .strand { stroke-width: 2.5 }
.crowded .gap { stroke-width: 3.5 }

/* This wash tapers off as the rack settles after the ladle has tipped. */
.wake { fill: var(--water); opacity: 0.28 }
