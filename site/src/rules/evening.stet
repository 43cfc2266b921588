// A whole evening, worked out from a plan, in which any moment can be looked up quickly.
import ./clock { Time, midnight, second }
import ./dish { Dish, dish_count }
import ./kitchen { Kitchen }
import ./plan { Plan }
import ./watching { watched_until }

const bookmark_interval = 15 * second

// A kitchen that's kept, so that a moment needn't be worked out all the way from seven.
data Bookmark { at: Int = -1, kitchen: Kitchen = Kitchen() }

spec fn Bookmark.is_true_of(self, plan: Plan) -> Bool {
  -1 <= @at < @kitchen.next_event and @kitchen == watched_until(plan, @at)
}

// Skips to the next event.
fn Bookmark.advance(edit self, plan: Plan) {
  proved require @is_true_of(plan)
  claim @is_true_of(plan) and @at == old @kitchen.next_event

  proof watching.nothing_happens_between_events(plan, @at, @kitchen.next_event - 1)
  @at = @kitchen.next_event
  @kitchen.step(plan.rack_at(@at))
}

pub type Evening {
  pub readonly plan: Plan,
  // When each dish's drips land, in order.
  pub readonly landings: [List<Int>; dish_count],
  // When the ladle's pours land.
  pub readonly pours: List<Int>,
  bookmarks: List<Bookmark>,
}
  claim every mark in @bookmarks { mark.is_true_of(@plan) }
  // Every drip that's listed is one that a watcher would see land.
  claim every dish: Dish {
    every time in @landings[Int(dish)] { watched_until(@plan, time).lands(dish, time) }
  }

pub fn Evening.new(plan: Plan) -> Evening {
  claim result.plan == plan

  var landings: [List<Int>; dish_count] = [[]; dish_count]
  var pours = List<Int>(), bookmarks = List<Bookmark>(), now = Bookmark {}
  while now.kitchen.next_event <= midnight {
    invariant now.is_true_of(plan)
    invariant every mark in bookmarks { mark.is_true_of(plan) }
    invariant every dish: Dish {
      every time in landings[Int(dish)] { watched_until(plan, time).lands(dish, time) }
    }

    now.advance(plan)
    for dish in Dish.all {
      if now.kitchen.lands(dish, now.at) { landings[Int(dish)].push(now.at) }
    }

    if now.kitchen.woken_at == now.at { pours.push(now.at) }
    if now.at >= bookmarks.size * bookmark_interval { bookmarks.push(now) }
  }

  Evening { plan, landings, pours, bookmarks }
}

pub fn Evening.at(self, time: Time) -> Kitchen {
  // A moment is identical however it's reached.
  claim result == watched_until(@plan, time)

  var now = @bookmarks.last_where(mark => mark.at <= time) else Bookmark {}
  while now.kitchen.next_event <= time {
    invariant now.is_true_of(@plan) and now.at <= time

    now.advance(@plan)
  }

  proof watching.nothing_happens_between_events(@plan, now.at, time)
  now.kitchen
}

// When a dish's drips land, after `from` and up to `to`.
pub fn Evening.landings_between(self, dish: Dish, from: Int, to: Int) -> [Int] {
  require from <= to

  times = @landings[Int(dish)]
  times[times.partition_point(time => time <= from)..times.partition_point(time => time <= to)]
}
