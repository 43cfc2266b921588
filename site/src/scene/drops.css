.drop { fill: var(--water); stroke: var(--deep-water); stroke-width: 1.8 }
.glint { stroke: white; stroke-width: 1.8 }
.glint.tinted { stroke: var(--pen); stroke-width: 1.3 }
.splash { stroke: var(--pen); stroke-width: 5 }
.splash ellipse { stroke-width: 3.5 }
.stream-edge { stroke: var(--deep-water) }
.stream { stroke: var(--water) }
#tray-water { fill: #a5e0f7; stroke: var(--water); stroke-width: 3 }
