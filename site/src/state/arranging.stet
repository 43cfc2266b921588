// The person's plan for the rack, and the evening that follows from it.
import widgets/toasts
import ../rules/almanac
import ../rules/clock { Time }
import ../rules/dish { Dish }
import ../rules/evening { Evening }
import ../rules/plan { Plan }
import ../rules/planner { Planner }
import ../rules/rack { Peg, Rack, Tilt }
import ../rules/rhythm { Rhythm }
import ../rules/search { Trial }
import ../rules/wish { Wish }
import ../rules/words

var planner = Planner()

pub live plan = @planner.plan
pub live can_undo = @planner.can_undo()
pub live can_redo = @planner.can_redo()
pub live search = @planner.search

// The dish that has the buttons for tilting.
pub var chosen = Dish.plate

// The rhythm that the person went to watch. Any change to the plan ends it.
pub var pick: Rhythm? = none

pub live evening = Evening(@plan)
pub live rhythms = rhythm.find_all(@evening)
pub live entries = almanac.compile(@evening, @rhythms)

pub fn choose(dish: Dish) { @chosen = dish }
pub fn set_pick(take picked: Rhythm?) { @pick = picked }

// Moves the chosen dish, if there's such a peg.
pub fn move_to(peg: Int, time: Time) {
  rearrange(@plan.rack_at(time).moved(@chosen, Peg.of(peg) else return), time)
}

// Tilts the chosen dish, if it can go that far.
pub fn tilt_by(notches: Int, time: Time) {
  rack = @plan.rack_at(time)
  tilt = Tilt.of(rack.spot(@chosen).tilt + notches) else return
  rearrange(rack.tilted(@chosen, tilt), time)
}

fn rearrange(rack: Rack, time: Time) {
  later = @plan.changes.count(change => change.at > time)
  if not @planner.rearrange(rack, time) { return }
  if later > 0 {
    toasts.show("That rubbed out {words.later_changes(later)}. Undo takes it back.")
  }

  @pick = none
}

pub fn adopt(other: Plan) {
  @planner.adopt(other)
  @pick = none
}

pub fn start_over() {
  if @planner.start_over() { @pick = none }
}

pub fn undo() {
  if @planner.undo() { @pick = none }
}

pub fn redo() {
  if @planner.redo() { @pick = none }
}

pub fn wish_for(wish: Wish, time: Time) -> Bool { @planner.wish_for(wish, time) }
pub fn note(trial: Trial) { @planner.note(trial) }
