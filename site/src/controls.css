.controls { display: flex; flex-wrap: wrap; align-items: center; gap: 8px }
.clock { width: 122px; margin: 0; font-size: 30px }
.play { width: 6.6em }

input[type="range"] { appearance: none; height: 14px; min-height: 0; overflow: visible; margin: 4px 0; padding: 0; border: 2.5px solid var(--ink); border-radius: 8px 5px 9px 6px; cursor: pointer }
input[type="range"]::-webkit-slider-runnable-track { height: 9px; background: none }
input[type="range"]::-moz-range-track { background: none }
input[type="range"]::-webkit-slider-thumb { appearance: none; width: 22px; height: 22px; margin-top: -6.5px; border: 3px solid var(--ink); border-radius: 50%; background: var(--paper); box-shadow: none }
input[type="range"]::-moz-range-thumb { width: 16px; height: 16px; border: 3px solid var(--ink); border-radius: 50%; background: var(--paper); box-shadow: none }
input.evening { background: linear-gradient(to right, #a8dcf5, #ffe6a6 22%, #ffab66 38%, #e9799c 47%, #6a5cb0 60%, #2b3170 78%, #1c2150) }

.zoom { display: flex; flex: 0 1 25rem; align-items: center; gap: 10px; margin-left: auto }
.zoom button { flex: none; color: var(--ink) }
.zoom input { flex: 1; width: 0; background: linear-gradient(to right, #fffdf6, var(--water)) }

/* It's ruled off from the timeline, whose scale is another once that's zoomed in. */
.whole-evening { display: flex; align-items: center; gap: 6px; margin-top: 8px; padding-top: 6px; border-top: 2px dashed #d9cba6; font-weight: 700 }
.whole-evening input { flex: 1; width: 0 }

@media (max-width: 731px) {
  .zoom { flex-basis: 100% }
  .controls { column-gap: 5px }
  .clock { flex: 1; width: 0; font-size: 26px }
  .felt-button { gap: 4px; padding-inline: 6px; font-size: 13px }
  .play { width: 6.2em }
}
