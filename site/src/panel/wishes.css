form { display: flex; flex-flow: row wrap; align-items: center; gap: 5px 6px; max-width: 28rem; margin: 0; padding: 4px 3px }
label { display: flex; flex: 1 1 60%; align-items: center; gap: 8px; font-weight: 700; white-space: nowrap }
select { flex: 1; width: 0; border: 2.5px solid var(--pen, var(--ink)); border-radius: 9px 13px 8px 14px; background-color: #fffdf6; box-shadow: none; color: var(--ink) }
.dish { flex-basis: 45% }
.meter { flex-basis: 60% }

p { margin: 2px 3px; font-size: 13px }
.aside, .asked { color: var(--pencil); font-style: italic }
.coming, .progress { display: flex; align-items: center; justify-content: space-between; gap: 8px }
.coming { min-height: 30px; line-height: 15px }
.coming button { flex: none }
.verdict { font-weight: 700 }
.progress { margin: 2px 3px; font-size: 13px; font-variant-numeric: tabular-nums }
progress { flex: 1; width: 0; height: 14px; border: 2.5px solid var(--ink); border-radius: 8px 5px 9px 6px; background: #fffdf6 }
progress::-webkit-progress-bar { height: 9px; background: none }
progress::-webkit-progress-value { background: var(--water) }
progress::-moz-progress-bar { background: var(--water) }

ol { margin: 0; padding: 0 0 2px; list-style: none }
li { margin: 0 }
li button { display: grid; grid-template-columns: 32px 1fr; align-items: center; gap: 8px; width: 100%; padding: 3px 4px; border: 2.5px dashed transparent; border-radius: 12px 6px; outline-offset: -2px; scroll-margin: 2px; font-size: 13px; line-height: 1.25; text-align: left; white-space: normal }
li button:hover { background: #f5ebd0 }
li button[aria-current="true"] { border-color: var(--wishful); background: var(--wishful-paper) }
b, small { display: block; text-wrap: balance }
small { color: var(--pencil); font-size: 12px; font-style: italic }
