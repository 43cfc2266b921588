.grip { fill: transparent; outline: none; cursor: grab }
.grip:active { cursor: grabbing }
.grip.fixed { cursor: default }
.grip:focus-visible, .tilt:focus-visible .reach { stroke: var(--highlighter); stroke-width: 5; stroke-dasharray: 2 11; filter: drop-shadow(0 0 1.5px var(--ink)) }

.peg { fill: #fffdf699; stroke: var(--ink); stroke-width: 3; stroke-dasharray: 2 9; pointer-events: none }
.peg.nearest { fill: var(--highlighter); stroke-dasharray: none }

.tilt { outline: none; cursor: pointer }
.tilt .reach { fill: transparent }
.tilt .face { fill: #fffdf6; stroke: var(--pen); stroke-width: 4 }
.tilt:hover .face { fill: var(--highlighter) }
.tilt[aria-disabled="true"] { opacity: 0.35; cursor: default }
