.margin { stroke: var(--paper); stroke-width: 16 }
.handle-edge { stroke: var(--ink); stroke-width: 14 }
.handle { stroke: var(--pen); stroke-width: 6 }
.inside { fill: color-mix(in srgb, var(--pen) 16%, var(--paper)) }
.dabs { stroke: var(--paper); stroke-width: 4 }
.pen-colander .dabs, .pen-plate .dabs { stroke-width: 6.5 }
.hoops { stroke: #8f8ba3; stroke-width: 3.5 }
