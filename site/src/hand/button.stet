// A part of a drawing that works as a button.

pub view DrawnButton(children: view(), on.press, ...g) {
  <g
    tabindex="0"
    role="button"
    ...
    on.click={on.press()}
    on.keydown.enter={on.press()}
    on.keydown.space.prevent={
      // Otherwise Space would go on to the page's shortcuts, and play or pause too.
      event.stop_propagation()
      on.press()
    }
  >
    children()
  </g>
}
