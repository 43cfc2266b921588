.doodle { cursor: pointer }
.doodle:hover > circle:first-child { fill: var(--highlighter) }
.doodle-icon { width: 32px; height: 32px }
.plumb { stroke: var(--ink); stroke-width: 2; stroke-dasharray: 0.5 6 }
.tether { stroke: var(--pencil); stroke-width: 1.2 }
.ray { stroke: var(--pen); stroke-width: 3 }
.corona { fill: #ffcf33 }
.shadow { fill: var(--ink) }
.bowl { fill: var(--pen) }
.spill { stroke: var(--water); stroke-width: 4 }
.twist { stroke: var(--pen); stroke-width: 5 }
.pencil { fill: #f7b9b0; stroke: var(--ink); stroke-width: 2.2 }
