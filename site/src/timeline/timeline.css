#timeline { width: 100%; overflow: visible; cursor: ew-resize; touch-action: pan-y; will-change: transform }
#playhead { fill: var(--ink) }
.tick path { stroke: #e6dabd; stroke-width: 2 }
.tick text { fill: var(--pencil); font-size: 12px; text-anchor: middle }
.name { cursor: pointer }
.name rect { fill: transparent }
.name .chosen, .name:hover rect { fill: #f1e5c6 }
.letters { stroke: color-mix(in srgb, var(--pen) 70%, var(--ink)); stroke-width: 2.9 }
