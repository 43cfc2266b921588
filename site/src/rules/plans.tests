// Plans and links for other tests to use.
import ./clock { Time, hour, minute }
import ./dish { Dish }
import ./link
import ./plan { Plan }
import ./rack { Peg, Rack, Tilt }

// The moment that the page opens on, 9:03:10, with the whole evening in view and no change.
pub const unchanged_link = "7390000-18000000"

// A link to 9:15, in a rhythm that the card wouldn't show unasked.
pub fn picked_link_with(span: Int) -> Text { "8100000-{span}-pick.saucer.teapot.7946681" }

pub const picked_link = picked_link_with(hour)

// The plate is tilted over the ladle at three minutes past nine.
pub fn feeding_the_ladle() -> Plan { Plan().changed(123 * minute, Rack().tilted(:plate, 1)) }

// The plate feeds the ladle from seven, so it tips five times.
pub const five_pours_link = "0-18000000-0.580612006255"

pub fn five_pours() -> Plan { plan_in(five_pours_link) }

pub fn plan_in(fragment: Str) -> Plan {
  link.parse(fragment)?.plan else panic("the link should read")
}

// Just as the ladle first tips, it's lifted to the top shelf, where it leans over the saucer.
pub fn pouring_on_the_saucer() -> Plan {
  five_pours().changed(315_453, five_pours().rack_at(0).moved(:ladle, 7))
}

// Eight rhythms are playing at this moment, 9:13, and six of them began at an eclipse at 9:11.
pub const eight_braids_link = "7980000-1800000-4195000.137428125423"

// Eleven are playing at this one, 9:41:40, among many eclipses.
pub const eleven_braids_link = "9700000-60000-5573222.857014460121"

pub data Move { at: Time, dish: Dish, peg: Peg, tilt: Tilt }

pub fn plan_of(moves: [Move]) -> Plan {
  var plan = Plan()
  for move in moves.sorted_by(move => move.at) {
    rack = plan.rack_at(move.at).moved(move.dish, move.peg).tilted(move.dish, move.tilt)
    plan = plan.changed(move.at, rack)
  }

  plan
}
