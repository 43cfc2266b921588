// The title, and the buttons that act on the whole plan.
import icons { Icon }
import ./keys
import ./lettering { Lettering }
import ./state/address
import ./state/arranging

pub view Masthead() {
  <header>
    <h1><Lettering words="The Dish Rack Almanac"/></h1>
    <p>
      "Drag along the ribbons to find a rhythm. Then try tilting the plate until it drips into the "
      "ladle, or make a wish."
    </p>
    <div class="tools">
      <Tool label="Undo" disabled={not arranging.can_undo} on.click={arranging.undo()}>
        <Icon name={icons.undo_2}/>
      </Tool>
      <Tool label="Redo" disabled={not arranging.can_redo} on.click={arranging.redo()}>
        <Icon name={icons.redo_2}/>
      </Tool>
      <Tool
        label="Rub out my changes"
        disabled={arranging.is_previewing or arranging.plan.changes.is_empty()}
        on.click={arranging.start_over()}
      >
        <Icon name={icons.eraser}/>
      </Tool>
      <Tool label="Copy a link to this moment" on.click={address.copy_link()}>
        <Icon name={icons.link}/>
      </Tool>
      <Tool label="How it works" on.click={keys.show_help()}>"?"</Tool>
    </div>
  </header>
}

view Tool(label: Str, children: view(), ...button) {
  <button class="felt-button icon" aria-label={label} data-tip={label} ...>children()</button>
}
