import ./plans { Move, feeding_the_ladle, plan_of }

const nine = 7_200_000
const tilted = Rack().tilted(:mug, 3)

// One change can be undone and another redone, and a wish has had one trial.
fn wishing() -> Planner {
  var planner = Planner()
  _ = planner.rearrange(tilted, 0)
  _ = planner.rearrange(Rack(), nine)
  _ = planner.undo()
  expect planner.wish_for(:pour, nine)
  planner.note(Trial(Question(:pour, planner.plan, nine), :tilt(:plate, 3)))
  planner
}

test "any change to the plan clears the search, and a trial that's still out doesn't bring it back" {
  var planner = wishing()
  late = Trial(Question(:pour, planner.plan, nine), :tilt(:plate, 2))
  expect planner.search?.offers.size == 1
  match each(0..6) {
    0 => expect planner.rearrange(Rack(), 5)
    1 => expect planner.undo()
    2 => expect planner.redo()
    3 => expect planner.start_over()
    4 => expect planner.rub_out(0)
    else => planner.adopt(feeding_the_ladle())
  }

  planner.note(late)
  expect planner.search is none
}

test "what leaves the plan as it was leaves the search too" {
  var planner = wishing()
  expect not planner.rearrange(tilted, nine) and not planner.rub_out(nine)
  planner.adopt(Plan().changed(0, tilted))
  expect planner == wishing()

  var fresh = Planner()
  expect fresh.wish_for(:pour, nine)
  expect not fresh.undo() and not fresh.redo() and fresh.search is not none
}

fn previewing() -> Planner {
  var planner = wishing()
  expect planner.try_on(planner.search?.offers.first() else panic("no offer"))
  planner
}

test "a preview turns off every change, and leaves no trace" {
  var planner = previewing()
  expect planner.shown() == planner.plan.changed(nine, tilted.tilted(:plate, 3))
  expect not planner.rearrange(Rack(), 5) and not planner.start_over() and not planner.rub_out(0)
  expect not planner.undo() and not planner.redo() and not planner.wish_for(:eclipse, 5)
  expect planner == previewing()
  planner.drop_preview()
  expect planner == wishing() and planner.shown() == planner.plan
}

test "keeping an offer is just making its change by hand, as one step" {
  var kept = previewing(), by_hand = wishing()
  kept.keep()
  expect by_hand.rearrange(tilted.tilted(:plate, 3), nine) and kept == by_hand
  expect not kept.can_redo() and kept.undo() and kept.plan == wishing().plan
}

test "an offer can't be previewed once the plan has changed" {
  offer = previewing().preview else panic("no preview")
  var planner = wishing()
  expect planner.redo() and planner.undo() and not planner.try_on(offer)
}

test "opening a link ends a preview, even if it has the same plan" {
  var planner = previewing()
  planner.adopt(wishing().plan)
  expect planner == wishing()
}

test "rubbing out any change is one step, which Undo and Redo take back and forth" (
  moves: List<Move>,
) {
  plan = plan_of(moves)
  for change in plan.changes {
    var planner = Planner()
    planner.adopt(plan)
    expect planner.rub_out(change.at) and planner.plan == plan.without(change.at)
    expect planner.undo() and planner.plan == plan and not planner.can_undo()
    expect planner.redo() and planner.plan == plan.without(change.at) and not planner.can_redo()
  }
}
