// What has to happen in each millisecond, for the proofs. `before` is the kitchen as it was a
// millisecond before `now`, and `after` is the kitchen at `now`.
import ../clock { Time }
import ../dish { Dish }
import ../drip { fall_time }
import ../kitchen { Kitchen, draft_interval, ladle_brim, ladle_dregs }
import ../rack { Rack }

pub spec fn are_kept(before: Kitchen, after: Kitchen, rack: Rack, now: Time) -> Bool {
  water_goes_where_it_lands(before, after, rack, now)
    and after.woken_at == (if before.pours(now) { now } else { before.woken_at })
    and every dish: Dish {
      falls_as_it_lets_go(before, after, rack, dish, now)
        and swells_at_its_pace(before, after, rack, dish, now)
    }
}

// Water moves only by landing on whatever is beneath it, or by drying in a draft.
spec fn water_goes_where_it_lands(before: Kitchen, after: Kitchen, rack: Rack, now: Time) -> Bool {
  after.water.in_tray == before.water.in_tray + caught(before, rack, none, now)
    and every dish: Dish {
      wet = before.water.on(dish) - before.landing(dish, now) + caught(before, rack, dish, now)
      after.water.on(dish) == max(wet - dried(dish, now), 0)
    }
}

// How many drops land on a dish now, or in the tray if there's no `catcher`.
pub spec fn caught(kitchen: Kitchen, rack: Rack, catcher: Dish?, now: Int) -> Int {
  Dish.all.sum(dish => caught_from(dish, kitchen, rack, catcher, now))
}

pub spec fn caught_from(dish: Dish, kitchen: Kitchen, rack: Rack, catcher: Dish?, now: Int) -> Int {
  claim result >= 0

  is_above = kitchen.last_fall(dish) is some(fall) and rack.beneath(fall.from) == catcher
  if is_above { kitchen.landing(dish, now) } else { 0 }
}

// How many drops a draft takes from a wet dish now.
pub spec fn dried(dish: Dish, now: Int) -> Int {
  if now > 0 and now % (draft_interval * dish.drafts_a_drop) == 0 { 1 } else { 0 }
}

// The drop that was hanging from this dish isn't there any more.
pub spec fn lets_go(before: Kitchen, after: Kitchen, dish: Dish) -> Bool {
  before.swelling(dish) is not none and after.swelling(dish) != before.swelling(dish)
}

// A fall begins just when a drop lets go, which is no later than it's due, and only once the dish's
// last fall has landed. It's one drop, unless the ladle is full.
pub spec fn falls_as_it_lets_go(
  before: Kitchen,
  after: Kitchen,
  rack: Rack,
  dish: Dish,
  now: Time,
) -> Bool {
  if not lets_go(before, after, dish) {
    is_due = before.swelling(dish) is some(drop) and drop.due <= now
    return not is_due and after.last_fall(dish) == before.last_fall(dish)
  }

  if before.last_fall(dish) is some(earlier) and earlier.lands_at >= now { return false }
  fall = after.last_fall(dish) else return false
  tips = dish == :ladle and after.water.on(dish) >= ladle_brim
  fall.from == rack.spot(dish)
    and fall.lands_at == now + fall_time
    and fall.drops == if tips { after.water.on(dish) - ladle_dregs } else { 1 }
}

// A drop that lets go is followed at once. A dish that has stopped gets another chance whenever
// anything lands, so a pour can start it again.
spec fn swells_at_its_pace(
  before: Kitchen,
  after: Kitchen,
  rack: Rack,
  dish: Dish,
  now: Time,
) -> Bool {
  is_roused = before.swelling(dish) is none and any other: Dish { before.lands(other, now) }
  carries_on = not is_roused and after.swelling(dish) == before.swelling(dish)
  carries_on or begins_a_drop(after, rack, dish, now)
}

// The dish has a new drop, whose pace is set by its water, its tilt and the latest pour. Or it has
// none, because it's too dry.
pub spec fn begins_a_drop(kitchen: Kitchen, rack: Rack, dish: Dish, now: Time) -> Bool {
  calm_for = now - kitchen.woken_at
  if not (0 <= calm_for <= now + drip.settling_time) { return false }
  time = drip.swelling_time(dish, kitchen.water.on(dish), rack.spot(dish).tilt, calm_for)
    else return kitchen.swelling(dish) is none
  kitchen.swelling(dish) is some(drop) and drop.since == now and drop.due == now + time
}

// The laws above would allow an evening in which nothing ever began to drip.
pub spec fn wet_dishes_drip(kitchen: Kitchen) -> Bool {
  every dish: Dish {
    kitchen.water.on(dish) < 350 or kitchen.swelling(dish) is not none
  }
}
