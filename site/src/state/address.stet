// Keeps all that the person has chosen in the page's address, so that it can be reloaded or shared.
import browser
import router
import widgets/toasts
import ../rules/link { Link }
import ../rules/plan { Plan }
import ./arranging
import ./moment
import ./wishing

// The fragment that the page last read or wrote, which it needn't read again.
var known = ""

// The plan that the page last wrote.
var saved_plan = Plan()

var opening_choice = moment.choice

fn fragment_for(plan: Plan) -> Text {
  link.write(Link {
    time: moment.time,
    span: moment.span,
    plan,
    chosen: arranging.chosen,
    pick: arranging.pick?.id(),
  })
}

// The address never holds a previewed change, so a reload drops it.
fn save() {
  @saved_plan = arranging.plan
  @known = fragment_for(arranging.plan)
  router.replace("#{@known}")
}

task read_address {
  restart on router.fragment()

  if router.fragment() == @known { return }
  @known = router.fragment()
  wishing.leave_preview()
  if link.parse(@known) is some(found) {
    arranging.adopt(found.plan)
    arranging.choose(found.chosen)
    moment.pause_at(found.time, found.span)
    arranging.set_pick(moment.rhythms.first_where(rhythm => rhythm.id() == found.pick))
    return
  }

  if not @known.is_empty() { toasts.show("That link is too smudged to read.") }

  // The address is the only place where the changes are kept.
  if not arranging.plan.changes.is_empty() { save() }
}

task write_address {
  restart on arranging.plan, arranging.shown_plan, moment.choice, moment.is_playing

  // A change to the rack is saved at once, but a scrub is left to settle.
  if arranging.plan == @saved_plan { await sleep(250ms) }
  is_untouched =
    arranging.plan.changes.is_empty() and moment.is_playing and moment.choice == @opening_choice
  if is_untouched and router.fragment().is_empty() { return }
  save()
}

pub action copy_link() {
  skip if running

  save()
  fragment = fragment_for(arranging.shown_plan)
  if await Clipboard.write("{window.origin}{router.url.cut('#').0}#{fragment}") {
    toasts.show("Copied a link to this very moment.")
  } else if arranging.is_previewing {
    toasts.show(
      "This browser wouldn’t copy it. Keep the change, and the link will be in the address bar."
    )
  } else {
    toasts.show("This browser wouldn’t copy it, but the link is in the address bar.")
  }
}
