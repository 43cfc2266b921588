// What's true of every kitchen that an evening reaches, for the proofs. It's why a dish always
// holds the water that's landing, and why one place for a falling drop is enough.
import ../dish { Dish }
import ../drip { fall_time, fastest, settling_time, slowest }
import ../kitchen { Kitchen, draft_interval, ladle_dregs }

pub spec fn is_sound(kitchen: Kitchen) -> Bool {
  now = kitchen.next_event
  0 <= now and -settling_time <= kitchen.woken_at < now and every dish: Dish {
    is_on_time(kitchen, dish, now) and has_water_to_last(kitchen, dish, now)
  }
}

// The dish's hanging drop isn't overdue, and didn't begin until the one before had let go.
pub spec fn is_on_time(kitchen: Kitchen, dish: Dish, now: Int) -> Bool {
  let_go_at = (kitchen.last_fall(dish)?.lands_at else 0) - fall_time
  drop = kitchen.swelling(dish) else return let_go_at < now
  let_go_at <= drop.since < now <= drop.due and fastest <= drop.due - drop.since <= slowest
}

// The dish holds enough for its falling water and its hanging drop, even if each draft takes a drop
// before they land. A pour leaves the dregs behind, for the drop that follows it.
pub spec fn has_water_to_last(kitchen: Kitchen, dish: Dish, now: Int) -> Bool {
  var spare: Int = kitchen.water.on(dish)
  if kitchen.last_fall(dish) is some(fall) and fall.lands_at >= now {
    spare -= fall.drops
    kept = if fall.is_pour() { ladle_dregs - 1 } else { 0 }
    if spare - drafts_between(now, fall.lands_at) < kept { return false }
  }

  drop = kitchen.swelling(dish) else return true
  spare > drafts_between(now, drop.due + fall_time)
}

// Those at `from` or later, and before `to`.
spec fn drafts_between(from: Int, to: Int) -> Int {
  (to - 1).floor_div(draft_interval) - (from - 1).floor_div(draft_interval)
}
