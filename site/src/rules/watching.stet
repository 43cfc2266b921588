// What a moment means, for the proofs. None of this runs in the page.
import ./clock { Time }
import ./kitchen { Kitchen }
import ./plan { Plan }
import ./rack { Rack }

// The kitchen of someone who has sat through every millisecond since seven.
pub spec fn watched_until(plan: Plan, time: Int) -> Kitchen {
  if time < 0 { return Kitchen() }
  before = watched_until(plan, time - 1)
  if before.next_event == time { stepped(before, plan.rack_at(time)) } else { before }
}

fn stepped(kitchen: Kitchen, rack: Rack) -> Kitchen {
  var next = kitchen
  next.step(rack)
  next
}

pub proof fn nothing_happens_between_events(plan: Plan, from: Int, to: Int) {
  require -1 <= from <= to < watched_until(plan, from).next_event
  claim watched_until(plan, to) == watched_until(plan, from)

  if to > from { nothing_happens_between_events(plan, from, to - 1) }
}

// Rearranging the rack redraws only the future.
pub proof fn the_past_stays_put(plan: Plan, at: Time, rack: Rack, earlier: Int) {
  require earlier < at
  claim watched_until(plan.changed(at, rack), earlier) == watched_until(plan, earlier)

  if earlier >= 0 { the_past_stays_put(plan, at, rack, earlier - 1) }
}
