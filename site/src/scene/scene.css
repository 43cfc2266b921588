.scene { grid-area: scene; align-self: start; position: relative; box-sizing: content-box; overflow: hidden; border: 3px solid var(--ink); border-radius: 18px 10px 20px 12px }

/* Each layer is kept as a picture of its own, so a falling drop doesn't redraw the felt-tip. */
.scene > svg { position: absolute; width: 100%; height: 100%; will-change: transform }
#rack { touch-action: pan-y }
.caption { position: absolute; inset: auto auto 8px 10px; margin: 0; padding: 2px 10px; border-radius: 10px 6px; background: var(--paper); font-style: italic }

/* Zooming in can leave the focus on a dish that's out of the picture. */
.scene:has(:global([tabindex="-1"]:focus-visible)) { outline: 3px dotted var(--ink); outline-offset: 2px }
