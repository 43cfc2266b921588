// Plans for other tests to use.
import ./clock { Time, minute }
import ./dish { Dish }
import ./plan { Plan }
import ./rack { Peg, Rack, Tilt }

// The plate is tilted over the ladle at three minutes past nine.
pub fn feeding_the_ladle() -> Plan { Plan().changed(123 * minute, Rack().tilted(:plate, 1)) }

pub data Move { at: Time, dish: Dish, peg: Peg, tilt: Tilt }

pub fn plan_of(moves: [Move]) -> Plan {
  var plan = Plan()
  for move in moves.sorted_by(move => move.at) {
    rack = plan.rack_at(move.at).moved(move.dish, move.peg).tilted(move.dish, move.tilt)
    plan = plan.changed(move.at, rack)
  }

  plan
}
