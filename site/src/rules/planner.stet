// The person's plan, with its Undo and Redo, and the search for their wish.
import extra/undo { History }
import ./clock { Time }
import ./offer { Question }
import ./plan { Plan }
import ./rack { Rack }
import ./search { Search, Trial }
import ./wish { Wish }

pub type Planner {
  pub readonly plan: Plan = Plan(),
  pub readonly history: History<Plan> = History<Plan>.new(),
  pub readonly search: Search? = none,
}
  // No offer outlives the plan that it was made for.
  claim if @search is some(search) { search.question.plan == @plan }

pub fn Planner.new() -> Planner { Planner {} }

// Makes a change by hand, and returns whether there was one to make.
pub fn Planner.rearrange(edit self, rack: Rack, time: Time) -> Bool {
  claim result == (rack != (old @plan).rack_at(time))
  claim if result { @plan == (old @plan).changed(time, rack) } else { self == old self }

  // Putting a dish back where it was mustn't rub out the later changes.
  if rack == @plan.rack_at(time) { return false }
  @step_to(@plan.changed(time, rack))
  true
}

fn Planner.step_to(edit self, other: Plan) {
  if other == @plan { return }
  @history.record(@plan)
  @plan = other
  @search = none
}

// The plan that a visit begins with isn't a step, or one Undo would rub out all of its changes.
pub fn Planner.adopt(edit self, other: Plan) {
  claim @plan == other

  is_first = @plan.changes.is_empty() and not @history.can_undo() and not @history.can_redo()
  @step_to(other)
  if is_first { @history.clear() }
}

pub fn Planner.undo(edit self) -> Bool {
  if not @history.can_undo() { return false }
  @search = none
  @history.undo(edit @plan)
}

pub fn Planner.redo(edit self) -> Bool {
  if not @history.can_redo() { return false }
  @search = none
  @history.redo(edit @plan)
}

pub fn Planner.wish_for(edit self, wish: Wish, time: Time) {
  claim self == Planner { ..old self, search: Search(Question(wish, old @plan, time)) }

  @search = Search(Question(wish, @plan, time))
}

pub fn Planner.note(edit self, trial: Trial) {
  claim @plan == old @plan and @history == old @history

  if edit @search is some(search) { search.note(trial) }
}
