// The keyboard's shortcuts, and the help that lists them.
import page
import widgets/dialog
import widgets/shortcuts { Command }
import ./preview
import ./sound/listening
import ./state/arranging
import ./state/moment

type Action =
  | play
  | earlier
  | later
  | next
  | zoom_in
  | zoom_out
  | listen
  | undo
  | redo
  | keep
  | never_mind
  | help

const commands = [
  Command { id: Action.play, label: "Play or pause", keys: "space" },
  Command { id: Action.earlier, label: "A little earlier", keys: "left" },
  Command { id: Action.later, label: "A little later", keys: "right" },
  Command { id: Action.next, label: "The next sight", keys: "n" },
  Command { id: Action.zoom_in, label: "Zoom in", keys: "i" },
  Command { id: Action.zoom_out, label: "Zoom out", keys: "o" },
  Command { id: Action.listen, label: "Listen", keys: "l" },
  Command { id: Action.undo, label: "Undo", keys: "mod+z" },
  Command { id: Action.redo, label: "Redo", keys: "mod+shift+z" },
  Command { id: Action.keep, label: "Keep a preview", keys: "k" },
  Command { id: Action.never_mind, label: "Leave a preview", keys: "escape" },
  Command { id: Action.help, label: "This help", keys: "?" },
]

var listener = shortcuts.Listener()
var shows_help = false

pub fn show_help() { @shows_help = true }

pub fn press(event: KeyEvent) {
  if is_for_a_control(event.key) { return }
  command = @listener.press(event, commands) else return
  match command {
    :play => moment.play_or_pause()
    :earlier => moment.scrub_to(moment.time - moment.span / 100)
    :later => moment.scrub_to(moment.time + moment.span / 100)
    :next => if moment.next_entry is some(entry) { moment.visit(entry) }
    :zoom_in => moment.zoom_by(2.0)
    :zoom_out => moment.zoom_by(0.5)
    :listen => listening.switch()
    :undo => arranging.undo()
    :redo => arranging.redo()
    :keep => arranging.keep()
    :never_mind => preview.go_back_to_the_offers()
    :help => show_help()
  }
}

// A control that has the focus keeps the keys that it's usually worked by.
fn is_for_a_control(key: Str) -> Bool {
  match key {
    " " => page.exists("button:focus")
    "ArrowLeft" | "ArrowRight" => page.exists("input:focus, [role=tab]:focus")
    else => false
  }
}

pub view Help() {
  if @shows_help {
    <dialog.Dialog class="help" aria-label="How it works" on.close={@shows_help = false}>
      // With the focus on the button, a phone would open this scrolled to its end.
      <h2 tabindex="-1" autofocus>"How it works"</h2>
      <p>
        "Each dish drips more slowly as it empties, and its ribbon thins. A drop that lets go sends "
        "a shiver along the wire, which can shake loose another that’s nearly ready. So when two "
        "dishes’ paces are close to a simple ratio, they hold each other in " <b>"rhythm"</b>
        " for a while, and their ribbons braid. When all six land at once, that’s an "
        <b>"eclipse"</b> "."
      </p>
      <p>
        <b>"Drag a dish"</b>
        " to another peg, or choose it and "
        <b>"tilt it"</b>
        " with the curved "
        "arrows. A steeper dish drips faster, and one on top feeds whatever it leans toward. A "
        "change holds from that moment on. The ladle tips if it fills."
      </p>
      <p>
        "Or " <b>"make a wish"</b> " for an eclipse, a pour or a rhythm. The almanac tries every "
        "single change at that moment, and offers those that bring it. Choose an offer to "
        <b>"preview"</b> " its evening. Nothing of yours changes unless you keep it."
      </p>
      <p>
        "To " <b>"rub out one change"</b> ", press the eraser on its row of tonight’s list. Your "
        "other changes stay, unless that leaves one with nothing to do."
      </p>
      <p>
        "With the focus on a dish, Enter chooses it, ← and → tilt it, and with Shift they move it."
      </p>
      <shortcuts.Sheet commands={commands}/>
      <button class="felt-button" on.click={@shows_help = false}>"Back to the dishes"</button>
    </dialog.Dialog>
  }
}
