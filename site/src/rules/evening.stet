// A whole evening, worked out from a plan, in which any moment can be looked up quickly.
import ./clock { Time, midnight, second }
import ./dish { Dish, dish_count }
import ./kitchen { Kitchen }
import ./plan { Plan }
import ./proofs/watching { is_in_order, lists_the_drips, pours_among, watched_until }

const bookmark_interval = 15 * second

// A kitchen that's kept, so that a moment needn't be worked out all the way from seven.
data Bookmark { at: Int = -1, kitchen: Kitchen = Kitchen() }

spec fn Bookmark.is_true_of(self, plan: Plan) -> Bool {
  -1 <= @at < @kitchen.next_event
    and @kitchen == watched_until(plan, @at)
    and @kitchen.nothing_lands_between(@at, @kitchen.next_event)
}

// Skips to the next event.
fn Bookmark.advance(edit self, plan: Plan) {
  proved require @is_true_of(plan) and @kitchen.next_event <= midnight
  claim never panics
  claim terminates
  claim @is_true_of(plan) and @at == old @kitchen.next_event
  claim (@kitchen.woken_at == @at) == @kitchen.pours(@at)

  proof watching.nothing_happens_between_events(plan, @at, @kitchen.next_event - 1)
  @at = @kitchen.next_event
  @kitchen.step(plan.rack_at(@at))
}

// When each dish's drips land, in order.
pub type Landings = [List<Int>; dish_count]

pub type Evening {
  pub readonly plan: Plan,
  pub readonly landings: Landings,
  // When the ladle's pours land.
  pub readonly pours: List<Int>,
  bookmarks: List<Bookmark>,
}
  claim every mark in @bookmarks { mark.is_true_of(@plan) }
  claim lists_the_drips(@landings, @plan, midnight)
  claim @pours == pours_among(@landings, @plan)

pub fn Evening.new(plan: Plan) -> Evening {
  claim never panics
  claim terminates
  claim result.plan == plan

  var landings: Landings = [[]; dish_count]
  var pours = List<Int>(), bookmarks = List<Bookmark>(), now = Bookmark {}
  while now.kitchen.next_event <= midnight {
    invariant now.at <= midnight and lists_the_drips(landings, plan, now.at)
    invariant pours == pours_among(landings, plan)

    proof watching.no_drips_between_events(landings, plan, now.at, now.kitchen.next_event - 1)
    now.advance(plan)
    spec before = landings
    note_landings(edit landings, now.kitchen, now.at)
    proof watching.one_more_millisecond(before, landings, plan, now.at)
    if now.kitchen.woken_at == now.at { pours.push(now.at) }
    if now.at >= bookmarks.size * bookmark_interval { bookmarks.push(now) }
  }

  Evening { plan, landings, pours, bookmarks }
}

fn note_landings(edit landings: Landings, kitchen: Kitchen, now: Int) {
  claim watching.adds_what_lands(old landings, landings, kitchen, now)

  for dish in Dish.all {
    if kitchen.lands(dish, now) { landings[Int(dish)].push(now) }
  }
}

pub fn Evening.at(self, time: Time) -> Kitchen {
  claim never panics
  claim terminates

  // A moment is identical however it's reached.
  claim result == watched_until(@plan, time)

  var now = @bookmarks.last_where(mark => mark.at <= time) else Bookmark {}
  while now.kitchen.next_event <= time { now.advance(@plan) }

  proof watching.nothing_happens_between_events(@plan, now.at, time)
  now.kitchen
}

// Someone who watches the whole evening sees this dish's drip land at this time.
pub spec fn Evening.has_drip(self, dish: Dish, time: Int) -> Bool {
  0 <= time <= midnight and watched_until(@plan, time).lands(dish, time)
}

pub spec fn Evening.has_pour(self, time: Int) -> Bool {
  0 <= time <= midnight and watched_until(@plan, time).pours(time)
}

// When a dish's drips land, after `from` and up to `to`.
pub fn Evening.landings_between(self, dish: Dish, from: Int, to: Int) -> [Int] {
  require from <= to
  claim never panics
  claim terminates
  claim is_in_order(result)
  claim every time in result { from < time <= to and @has_drip(dish, time) }
  claim every time in from + 1..=to {
    if @has_drip(dish, time) { result.has(time) }
  }

  times = @landings[Int(dish)]
  times[times.partition_point(time => time <= from)..times.partition_point(time => time <= to)]
}
