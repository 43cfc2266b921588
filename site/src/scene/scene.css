.scene { grid-area: scene; align-self: start; display: grid; overflow: hidden; border: 3px solid var(--ink); border-radius: 18px 10px 20px 12px }

/* Each layer is kept as a picture of its own, so a falling drop doesn't redraw the felt-tip. */
.scene > svg { grid-area: 1 / 1; width: 100%; will-change: transform }
#rack { touch-action: none }
