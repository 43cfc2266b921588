.bead { fill: #d8f3ff; stroke: var(--water); stroke-width: 2 }
.pool { fill: var(--water) }
