// The person's plan, with its Undo and Redo, the search for their wish, and the offer that's
// being previewed.
import extra/undo { History }
import ./clock { Time }
import ./offer { Offer, Question }
import ./plan { Plan }
import ./rack { Rack }
import ./search { Search, Trial }
import ./wish { Wish }

pub type Planner {
  pub readonly plan: Plan = Plan(),
  history: History<Plan> = History<Plan>.new(),
  pub readonly search: Search? = none,
  pub readonly preview: Offer? = none,
}
  // No offer outlives the plan that it was made for.
  claim if @search is some(search) { search.question.plan == @plan }
  claim if @preview is some(offer) { @search is some(search) and search.offers.has(offer) }
  // There's room for the latest step.
  claim @history.max_steps > 0

pub fn Planner.new() -> Planner { Planner {} }

pub fn Planner.is_previewing(self) -> Bool { @preview is not none }

// The plan whose evening is on show.
pub fn Planner.shown(self) -> Plan { @preview?.plan else @plan }

spec fn Planner.has_the_plans_of(self, other: Planner) -> Bool {
  @plan == other.plan and @history == other.history
}

// Makes a change by hand, and returns whether it did.
pub fn Planner.rearrange(edit self, rack: Rack, time: Time) -> Bool {
  claim result == (not old @is_previewing() and rack != (old @plan).rack_at(time))
  claim if result { @plan == (old @plan).changed(time, rack) } else { self == old self }

  // Putting a dish back where it was mustn't rub out the later changes.
  if @is_previewing() or rack == @plan.rack_at(time) { return false }
  @step_to(@plan.changed(time, rack))
  true
}

fn Planner.step_to(edit self, other: Plan) {
  @preview = none
  if other == @plan { return }
  @history.record(@plan)
  @plan = other
  @search = none
}

// The plan that a visit begins with isn't a step, or one Undo would rub out all of its changes.
pub fn Planner.adopt(edit self, other: Plan) {
  claim @plan == other and not @is_previewing()

  is_first = @plan.changes.is_empty() and not @history.can_undo() and not @history.can_redo()
  @step_to(other)
  if is_first { @history.clear() }
}

pub fn Planner.start_over(edit self) -> Bool {
  claim if old @is_previewing() { self == old self } else { @plan.changes.is_empty() }

  if @is_previewing() { return false }
  @step_to(Plan())
  true
}

// Rubs out just the change at `time`, and returns whether it did.
pub fn Planner.rub_out(edit self, time: Time) -> Bool {
  claim result == (not old @is_previewing() and (old @plan).changes_at(time))
  claim if result {
    @plan == (old @plan).without(time) and @search is none
  } else {
    self == old self
  }

  if @is_previewing() or not @plan.changes_at(time) { return false }
  @step_to(@plan.without(time))
  true
}

// One Undo brings back the very plan that a change was rubbed out of.
pub proof fn undo_takes_back_rubbing_out(before: Planner, time: Time) {
  claim is_taken_back(before, time)
}

fn is_taken_back(take planner: Planner, time: Time) -> Bool {
  plan = copy planner.plan
  not planner.rub_out(time) or (planner.undo() and planner.plan == plan)
}

pub fn Planner.can_undo(self) -> Bool { not @is_previewing() and @history.can_undo() }
pub fn Planner.can_redo(self) -> Bool { not @is_previewing() and @history.can_redo() }

pub fn Planner.undo(edit self) -> Bool {
  claim if old @is_previewing() { self == old self }

  if not @can_undo() { return false }
  @search = none
  @history.undo(edit @plan)
}

pub fn Planner.redo(edit self) -> Bool {
  claim if old @is_previewing() { self == old self }

  if not @can_redo() { return false }
  @search = none
  @history.redo(edit @plan)
}

pub fn Planner.wish_for(edit self, wish: Wish, time: Time) -> Bool {
  claim @has_the_plans_of(old self)
  claim result == not old @is_previewing()
  claim if result {
    @search is some(search) and search.question.wish == wish and search.question.at == time
  } else {
    self == old self
  }

  if @is_previewing() { return false }
  @search = Search(Question(wish, @plan, time))
  true
}

pub fn Planner.note(edit self, trial: Trial) {
  claim @has_the_plans_of(old self) and @preview == old @preview

  if edit @search is some(search) { search.note(trial) }
}

// Previews an offer, and returns false if it's no longer one of the search's.
pub fn Planner.try_on(edit self, offer: Offer) -> Bool {
  claim @has_the_plans_of(old self) and @search == old @search
  claim result == (@search is some(search) and search.offers.has(offer))
  claim @preview == if result { some(offer) } else { old @preview }

  if not (@search is some(search) and search.offers.has(offer)) { return false }
  @preview = offer
  true
}

pub fn Planner.drop_preview(edit self) {
  claim self == Planner { ..old self, preview: none }

  @preview = none
}

// Makes the previewed change by hand, at the wish's moment.
pub fn Planner.keep(edit self) {
  // What's kept is what was on show, and all that the offer promised is true of it.
  claim @plan == old @shown() and not @is_previewing()
  claim if old @preview is some(offer) {
    @search is none and old @search is some(search) and offer.is_true_of(search.question)
  } else {
    self == old self
  }

  offer = @preview.take() else return
  question = @search?.question else panic("a preview has no search")
  _ = @rearrange(offer.tweak.made_to(question.rack()), question.at)
}
