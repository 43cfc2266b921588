.now { flex: none; height: 118px; padding: 8px 14px; overflow: hidden; border: 3px solid var(--ink); border-radius: 12px 20px 10px 18px; background: #fffdf6 }
h2 { margin: 0; font-size: 17px; line-height: 1.4 }
p { margin: 0 0 4px; overflow: hidden; color: var(--pencil); font-size: 13px; font-style: italic; white-space: nowrap; text-overflow: ellipsis }
button { margin-top: 6px }
.countdown { color: var(--ink); font-size: 28px; font-weight: 700 }
.bar { width: 100%; height: 46px }
.sweep { stroke: var(--ink); stroke-width: 2.5 }
.beats { stroke: var(--pen); stroke-width: 3.5 }
.beats circle { fill: #fffdf6 }
.beats .landed { fill: var(--pen) }
