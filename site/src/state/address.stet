// Keeps the moment and the plan in the page's address, so that they can be reloaded or shared.
import browser
import router
import widgets/toasts
import ../rules/link { Link }
import ./arranging
import ./moment

// The fragment that the page last wrote, which it needn't read back.
var written = ""

live paused_time = if moment.is_playing { none } else { some(moment.time) }

fn fragment() -> Text {
  link.write(Link { time: moment.time, span: moment.span, plan: arranging.plan })
}

task read_address {
  restart on router.fragment()

  if router.fragment().is_empty() or router.fragment() == @written { return }
  @written = ""
  if link.parse(router.fragment()) is some(found) {
    arranging.adopt(found.plan)
    moment.pause_at(found.time, found.span)
  } else {
    toasts.show("That link is too smudged to read.")
  }
}

task write_address {
  restart on arranging.plan, @paused_time

  // This waits for a scrub to settle.
  await sleep(250ms)
  is_untouched = arranging.plan.changes.is_empty() and moment.is_playing
  if is_untouched and router.fragment().is_empty() { return }
  @written = fragment()
  router.replace("#{@written}")
}

pub action copy_link() {
  skip if running

  @written = fragment()
  router.replace("#{@written}")
  if await Clipboard.write("{window.origin}{router.url.cut('#').0}#{@written}") {
    toasts.show("Copied a link to this very moment.")
  } else {
    toasts.show("This browser wouldn’t copy it, but the link is in the address bar.")
  }
}
