.wall { fill: #fbf1da }
.tiles { stroke: #ebdfc2; stroke-width: 3.5 }
.frame { stroke: #e9d5ad; stroke-width: 10 }
.sill { stroke: #d9bd8a; stroke-width: 11 }
.star { stroke: #fff3b8; stroke-width: 2.5 }
#sun { fill: #ffdf5e; stroke: #fff0a0; stroke-width: 5 }
#moon { fill: #fff3c4; stroke: #fff3c4; stroke-width: 4 }
.neighbour { fill: #ffdf6e }
.tap-edge { stroke: var(--ink); stroke-width: 23 }
.tap { stroke: #c9cfdd; stroke-width: 13 }
.bulb { fill: white }
.bulb.lit { fill: #ffdf5e }
.beams { stroke: #f7b21b; stroke-width: 4.5 }
