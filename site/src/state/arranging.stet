// The person's plan for the rack, and the evening that follows from it.
import widgets/toasts
import ../rules/almanac
import ../rules/clock { Time }
import ../rules/dish { Dish, first_chosen }
import ../rules/evening { Evening }
import ../rules/offer { Offer }
import ../rules/plan { Plan }
import ../rules/planner { Planner }
import ../rules/rack { Peg, Rack, Tilt }
import ../rules/rhythm { Rhythm }
import ../rules/search { Trial }
import ../rules/wish { Wish }
import ../rules/words

var planner = Planner()

pub live plan = @planner.plan
pub live can_undo = @planner.can_undo()
pub live can_redo = @planner.can_redo()
pub live search = @planner.search
pub live preview = @planner.preview
pub live is_previewing = @planner.is_previewing()

// All that's drawn and heard follows from this, which is the person's own plan except in a preview.
pub live shown_plan = @planner.shown()

// The dish that has the buttons for tilting.
pub var chosen = first_chosen

// The rhythm that the person went to watch, and the plan that was on show then.
data Pick { rhythm: Rhythm, plan: Plan }

var picked: Pick? = none

// Any change to the evening on show ends the pick. So does leaving its rhythm, in moment.stet.
pub live pick: Rhythm? = if @picked is some(it) and it.plan == @shown_plan {
  it.rhythm
} else {
  none
}

// A pick ends for good, so changing the evening back mustn't restore it.
task forget_ended_pick {
  run while @picked is not none and @pick is none

  @picked = none
}

pub live evening = Evening(@shown_plan)
pub live rhythms = rhythm.find_all(@evening)
pub live entries = almanac.compile(@evening, @rhythms)

pub fn choose(dish: Dish) { @chosen = dish }

pub fn set_pick(take wanted: Rhythm?) {
  @picked = if take wanted is some(rhythm) { Pick { rhythm, plan: @shown_plan } } else { none }
}

// Moves the chosen dish, if there's such a peg.
pub fn move_to(peg: Int, time: Time) {
  rearrange(@plan.rack_at(time).moved(@chosen, Peg.of(peg) else return), time)
}

// Tilts the chosen dish, if it can go that far.
pub fn tilt_by(notches: Int, time: Time) {
  rack = @plan.rack_at(time)
  tilt = Tilt.of(rack.spot(@chosen).tilt + notches) else return
  rearrange(rack.tilted(@chosen, tilt), time)
}

fn rearrange(rack: Rack, time: Time) {
  later = @plan.changes.count(change => change.at > time)
  if @planner.rearrange(rack, time) { tell_of_rubbing_out(later) }
}

fn tell_of_rubbing_out(later: Int) {
  if later > 0 {
    toasts.show("That rubbed out {words.later_changes(later)}. Undo takes it back.")
  }
}

pub fn adopt(other: Plan) { @planner.adopt(other) }
pub fn start_over() { _ = @planner.start_over() }
pub fn undo() { _ = @planner.undo() }
pub fn redo() { _ = @planner.redo() }

pub fn rub_out(time: Time) {
  others = @plan.changes.size - 1
  if not @planner.rub_out(time) { return }
  idle = others - @plan.changes.size
  if idle > 0 { toasts.show(words.left_idle(idle)) }
}

// These are for wishing.stet, which sees to the moment as well.
internal fn wish_for(wish: Wish, time: Time) -> Bool { @planner.wish_for(wish, time) }
internal fn note(trial: Trial) { @planner.note(trial) }
internal fn try_on(offer: Offer) -> Bool { @planner.try_on(offer) }
internal fn drop_preview() { @planner.drop_preview() }

// The evening on show stays as it is, so the pick does too.
pub fn keep() {
  offer = @preview else return
  @planner.keep()
  tell_of_rubbing_out(offer.rubs_out)
}
