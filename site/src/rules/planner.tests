import ./plans { feeding_the_ladle }

const nine = 7_200_000
const tilted = Rack().tilted(:mug, 3)

// One change can be undone and another redone, and a wish has had one trial.
fn wishing() -> Planner {
  var planner = Planner()
  _ = planner.rearrange(tilted, 0)
  _ = planner.rearrange(Rack(), nine)
  _ = planner.undo()
  planner.wish_for(:pour, nine)
  planner.note(Trial(Question(:pour, planner.plan, nine), :tilt(:plate, 3)))
  planner
}

test "any change to the plan clears the search, and a trial that's still out doesn't bring it back" {
  var planner = wishing()
  late = Trial(Question(:pour, planner.plan, nine), :tilt(:plate, 2))
  expect planner.search?.offers.size == 1
  match each(0..4) {
    0 => expect planner.rearrange(Rack(), 5)
    1 => expect planner.undo()
    2 => expect planner.redo()
    else => planner.adopt(feeding_the_ladle())
  }

  planner.note(late)
  expect planner.search is none
}

test "what leaves the plan as it was leaves the search too" {
  var planner = wishing()
  expect not planner.rearrange(tilted, nine)
  planner.adopt(Plan().changed(0, tilted))
  expect planner == wishing()

  var fresh = Planner()
  fresh.wish_for(:pour, nine)
  expect not fresh.undo() and not fresh.redo() and fresh.search is not none
}
