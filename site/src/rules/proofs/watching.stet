// What a moment means, for the proofs. None of this runs in the page.
import ../clock { Time, midnight }
import ../dish { Dish }
import ../evening { Landings }
import ../drip { fall_time }
import ../kitchen { Kitchen, draft_interval }
import ./laws
import ../plan { Plan }
import ../rack { Rack }
import ./soundness { is_sound }

// The kitchen of someone who has sat through every millisecond since seven.
pub spec fn watched_until(plan: Plan, time: Int) -> Kitchen {
  claim is_sound(result)

  if time < 0 { return Kitchen() }
  before = watched_until(plan, time - 1)
  if before.next_event == time and time <= midnight {
    stepped(before, plan.rack_at(time))
  } else {
    before
  }
}

fn stepped(kitchen: Kitchen, rack: Rack) -> Kitchen {
  proved require is_sound(kitchen) and kitchen.next_event <= midnight
  claim never panics
  claim terminates

  var next = kitchen
  next.step(rack)
  next
}

pub proof fn nothing_happens_between_events(plan: Plan, from: Int, to: Int) {
  require -1 <= from <= to < watched_until(plan, from).next_event
  claim watched_until(plan, to) == watched_until(plan, from)

  if to > from { nothing_happens_between_events(plan, from, to - 1) }
}

// Skipping from one event to the next misses nothing: the laws hold in the quiet milliseconds too.
pub proof fn every_millisecond_keeps_the_laws(plan: Plan, now: Time) {
  claim laws.are_kept(
    watched_until(plan, now - 1),
    watched_until(plan, now),
    plan.rack_at(now),
    now,
  )

  nothing_is_skipped(plan, now - 1)
}

proof fn nothing_is_skipped(plan: Plan, time: Int) {
  require -1 <= time <= midnight

  spec kitchen = watched_until(plan, time)
  claim time < kitchen.next_event <= (time.floor_div(draft_interval) + 1) * draft_interval
  claim kitchen.nothing_lands_between(time, kitchen.next_event)

  if time >= 0 { nothing_is_skipped(plan, time - 1) }
}

pub proof fn a_wet_dish_never_stops(plan: Plan, now: Time) {
  claim laws.wet_dishes_drip(watched_until(plan, now))

  if now > 0 { a_wet_dish_never_stops(plan, now - 1) }
}

// Each drop that lets go lands exactly once, `fall_time` later, and nothing else ever lands.
pub proof fn each_drop_lands_once(plan: Plan, dish: Dish, now: Time) {
  spec left_at = now - fall_time
  claim watched_until(plan, now).lands(dish, now) == lets_go_at(plan, dish, left_at)

  // What lands is just what left, from the same spot.
  claim if lets_go_at(plan, dish, left_at) {
    watched_until(plan, now).last_fall(dish) == watched_until(plan, left_at).last_fall(dish)
  }

  stays_in_the_air(plan, dish, left_at, now)
}

spec fn lets_go_at(plan: Plan, dish: Dish, time: Int) -> Bool {
  laws.lets_go(watched_until(plan, time - 1), watched_until(plan, time), dish)
}

proof fn stays_in_the_air(plan: Plan, dish: Dish, left_at: Int, now: Int) {
  require -fall_time <= left_at <= midnight - fall_time and -1 <= now <= left_at + fall_time

  spec is_falling = left_at <= now and lets_go_at(plan, dish, left_at)
  claim watched_until(plan, now).lands(dish, left_at + fall_time) == is_falling
  claim if is_falling {
    watched_until(plan, now).last_fall(dish) == watched_until(plan, left_at).last_fall(dish)
  }

  if now >= 0 {
    stays_in_the_air(plan, dish, left_at, now - 1)
    every_millisecond_keeps_the_laws(plan, now)
  }
}

// Rearranging the rack redraws only the future.
pub proof fn the_past_stays_put(plan: Plan, at: Time, rack: Rack, earlier: Int) {
  require earlier < at
  claim watched_until(plan.changed(at, rack), earlier) == watched_until(plan, earlier)

  if earlier >= 0 { the_past_stays_put(plan, at, rack, earlier - 1) }
}

// So does rubbing out a change.
pub proof fn rubbing_out_leaves_the_past(plan: Plan, at: Time, earlier: Int) {
  require earlier < at
  claim watched_until(plan.without(at), earlier) == watched_until(plan, earlier)

  if earlier >= 0 { rubbing_out_leaves_the_past(plan, at, earlier - 1) }
}

// Each dish's list has, in order, just the times up to `until` at which a watcher sees its drips
// land.
pub spec fn lists_the_drips(landings: Landings, plan: Plan, until: Int) -> Bool {
  every dish: Dish { are_drips_of(dish, landings[Int(dish)], plan, until) }
}

pub spec fn is_in_order(times: [Int]) -> Bool {
  every later in 0..times.size {
    every earlier in 0..later { times[earlier] < times[later] }
  }
}

spec fn are_drips_of(dish: Dish, times: [Int], plan: Plan, until: Int) -> Bool {
  opaque

  none_made_up = every time in times {
    0 <= time <= until and watched_until(plan, time).lands(dish, time)
  }

  none_missed = every time in 0..=until {
    if watched_until(plan, time).lands(dish, time) { times.has(time) }
  }

  is_in_order(times) and none_made_up and none_missed
}

pub proof fn no_drips_between_events(landings: Landings, plan: Plan, from: Int, to: Int) {
  require -1 <= from <= to < watched_until(plan, from).next_event
  require watched_until(plan, from).nothing_lands_between(from, to + 1)
  require lists_the_drips(landings, plan, from)
  claim lists_the_drips(landings, plan, to)

  prove every time in from + 1..=to { watched_until(plan, time) == watched_until(plan, from) }
}

pub spec fn adds_what_lands(before: Landings, after: Landings, kitchen: Kitchen, now: Int) -> Bool {
  every dish: Dish {
    if kitchen.lands(dish, now) {
      after[Int(dish)] == before[Int(dish)] + [now]
    } else {
      after[Int(dish)] == before[Int(dish)]
    }
  }
}

pub proof fn one_more_millisecond(before: Landings, after: Landings, plan: Plan, now: Int) {
  require now >= 0 and lists_the_drips(before, plan, now - 1)
  require adds_what_lands(before, after, watched_until(plan, now), now)
  claim lists_the_drips(after, plan, now)
}

// Those of the ladle's landings that a watcher sees to be pours.
pub spec fn pours_among(landings: Landings, plan: Plan) -> List<Int> {
  landings[Int(Dish.ladle)].filter(time => watched_until(plan, time).pours(time))
}
