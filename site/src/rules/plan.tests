import ./dish { Dish }
import ./link
import ./plans { Move, plan_in, plan_of }
import ./rack { Peg, Spot, Tilt }

const feeding = Rack().tilted(:plate, 1)
const swapped = Rack().moved(:mug, 1)

test "a change holds from its own millisecond until the next change" {
  plan = Plan().changed(100, feeding).changed(200, swapped)
  expect plan.rack_at(99) == Rack() and plan.rack_at(100) == feeding
  expect plan.rack_at(199) == feeding and plan.rack_at(200) == swapped
}

test "a change rubs out those at the same moment or later" {
  plan = Plan().changed(100, feeding).changed(200, swapped).changed(100, swapped)
  expect plan.changes == [Change { at: 100, rack: swapped }]
}

test "putting a dish straight back leaves no change behind" {
  expect Plan().changed(100, feeding).changed(100, Rack()) == Plan()
}

// The changes that are left, as a link writes them.
fn rubbed(changes: Str, time: Time) -> Text {
  plan = plan_in("0-0-{changes}").without(time)
  link.write(link.Link { time: 0, span: 0, plan }).strip_prefix("0-0-") else ""
}

test "rubbing out the only change leaves none, and any other moment has nothing to rub out" {
  expect rubbed("7390000.123478145443", 7_390_000) == ""
  expect rubbed("7390000.123478145443", each(0, 7_389_999, 7_390_001)) == "7390000.123478145443"
  expect Plan().without(0) == Plan()
}

test "a later move doesn't carry along a tilt that's rubbed out, and an earlier change stays" {
  changes = "3600000.123478145443-9000000.123678145443"
  expect rubbed(changes, 3_600_000) == "9000000.123678145423"
  expect rubbed(changes, 9_000_000) == "3600000.123478145443"
}

test "a later tilt ends at the same tilt, and doesn't carry along a move that's rubbed out" {
  expect rubbed("3600000.123478145463-7390000.123478145453", 3_600_000) == "7390000.123478145453"
  expect rubbed("3600000.123458145423-7390000.123458145443", 3_600_000) == "7390000.123478145443"
}

test "a later change that's left with nothing to do goes too" {
  expect rubbed("3600000.123478145443-7390000.123478145423-9000000.123678145423", 3_600_000)
    == "9000000.123678145423"
}

test "a later swap still swaps, and keeps what an earlier change did" {
  expect rubbed("3600000.123478145443-7390000.123470145443-9000000.143270145443", 7_390_000)
    == "3600000.123478145443-9000000.143278145443"
}

// The plate leaves peg 7 for 5, and then the mug leaves 4 for 7.
test "a dish that's now in the way of a later move changes places with the one that's moved" {
  expect rubbed("1.123458145423-2.123758145423", 1) == "2.123748145423"
}

// As above, but the saucer takes the mug's peg at the same moment, which leaves only its own.
test "a dish that's in the way of a chain of moves ends on the peg that they leave free" {
  expect rubbed("1.123458145423-2.143758145423", 1) == "2.143728145423"
}

test "changes at seven, at midnight and a millisecond apart are each rubbed out alone" {
  changes = "0.123478145443-1.123678145443-18000000.123670145443"
  expect rubbed(changes, 0) == "1.123678145423-18000000.123670145423"
  expect rubbed(changes, 1) == "0.123478145443-18000000.123470145443"
  expect rubbed(changes, 18_000_000) == "0.123478145443-1.123678145443"
}

// Places all the moved dishes at once, and has a dish that's in the way follow them back.
fn model_redone(rack: Rack, before: Rack, after: Rack) -> Rack {
  movers = Dish.all.filter(dish => before.spot(dish).peg != after.spot(dish).peg)
  var spots = [Spot { peg: 0, tilt: 0 }; 6]
  for at, dish in Dish.all {
    var spot = rack.spot(dish)
    if before.spot(dish).tilt != after.spot(dish).tilt { spot.tilt = after.spot(dish).tilt }
    if movers.has(dish) {
      spot.peg = after.spot(dish).peg
    } else {
      while movers.first_where(it => after.spot(it).peg == spot.peg) is some(mover) {
        spot.peg = rack.spot(mover).peg
      }
    }

    spots[at] = spot
  }

  Rack.from_spots(spots) else panic("two dishes share a peg")
}

fn model_without(plan: Plan, time: Time) -> List<Change> {
  var kept = plan.changes.filter(change => change.at < time)
  for change in plan.changes.filter(it => it.at > time) {
    standing = kept.last()?.rack else Rack()
    rack = model_redone(standing, plan.rack_at(change.at - 1), change.rack)
    if rack != standing { kept.push(Change { at: change.at, rack }) }
  }

  kept
}

// With so few moments, a change often does several things.
type Early = Int where 0 <= it <= 5

test "rubbing out agrees with a plain model, and what's left can go in a link" (
  steps: List<(Early, Dish, Peg, Tilt)>,
) {
  plan = plan_of(steps.map(((at, dish, peg, tilt)) => Move { at, dish, peg, tilt }))
  for change in plan.changes {
    left = plan.without(change.at)
    expect left.changes == model_without(plan, change.at)
    expect plan_in(link.write(link.Link { time: 0, span: 0, plan: left })) == left
  }
}
