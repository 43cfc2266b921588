// All that's worth going to see in an evening, in order.
import ./clock { Time, midnight, second }
import ./dish { Dish }
import ./drip { fall_time, slowest }
import ./eclipse
import ./evening { Evening }
import ./plan { Plan }
import ./rack { Rack }
import ./rhythm { Rhythm }
import ./proofs/watching

pub type Sight = rhythm(Rhythm) | eclipse | pour | last_drip(Dish) | change

pub data Entry { at: Int, sight: Sight }

// An eclipse or a pour is over in a blink, so it's announced for this long before and after.
pub const fanfare = 4 * second

spec fn Entry.occurs_in(self, evening: Evening, rhythms: [Rhythm]) -> Bool {
  match @sight {
    :rhythm(rhythm) => rhythms.has(rhythm) and @at == rhythm.start()
    :eclipse => eclipse.is_at(evening, @at)
    :pour => evening.has_pour(@at)
    :last_drip(dish) => is_last_drip(evening, dish, @at)
    :change => any change in evening.plan.changes { change.at == @at }
  }
}

// No drip follows this one, though there's time before midnight for even the slowest.
spec fn is_last_drip(evening: Evening, dish: Dish, at: Int) -> Bool {
  evening.has_drip(dish, at)
    and at + slowest + fall_time < midnight
    and every later in at + 1..=midnight { not evening.has_drip(dish, later) }
}

pub fn compile(evening: Evening, rhythms: [Rhythm]) -> List<Entry> {
  claim never panics
  claim terminates

  // All that's listed really occurs, and all that occurs is listed, in order.
  claim every entry in result { entry.occurs_in(evening, rhythms) }
  claim every entry: Entry {
    if entry.occurs_in(evening, rhythms) { result.has(entry) }
  }

  claim every at in 1..result.size { result[at - 1].at <= result[at].at }

  var entries = evening.plan.changes.map(change => Entry { at: change.at, sight: :change })
  entries += rhythms.map(rhythm => Entry { at: rhythm.start(), sight: :rhythm(rhythm) })
  entries += eclipse.find_all(evening).map(at => Entry { at, sight: :eclipse })
  entries += evening.pours.map(at => Entry { at, sight: :pour })
  entries += last_drips(evening)
  prove every at: Int {
    if evening.has_pour(at) { evening.pours.has(at) }
  }

  prove every entry: Entry {
    if entry.occurs_in(evening, rhythms) { entries.has(entry) }
  } by {
    cases entry.sight
  }

  entries.sort_by(entry => entry.at)
  entries
}

// Tonight's list, under a plan.
pub fn foretell(plan: Plan) -> List<Entry> {
  claim never panics
  claim terminates
  claim every entry: Entry {
    result.has(entry) == entry.occurs_in(Evening(plan), rhythm.find_all(Evening(plan)))
  }

  evening = Evening(plan)
  compile(evening, rhythm.find_all(evening))
}

// A change leaves the eclipses and pours before it as they were, so `compile` lists the same ones.
pub proof fn earlier_eclipses_and_pours_stay(
  before: Evening,
  after: Evening,
  at: Time,
  rack: Rack,
  earlier: Int,
) {
  require after.plan == before.plan.changed(at, rack) and earlier < at
  claim eclipse.is_at(after, earlier) == eclipse.is_at(before, earlier)
  claim after.has_pour(earlier) == before.has_pour(earlier)

  watching.the_past_stays_put(before.plan, at, rack, earlier)
}

fn last_drips(evening: Evening) -> List<Entry> {
  claim every entry in result {
    entry.sight is :last_drip(dish) and is_last_drip(evening, dish, entry.at)
  }

  claim every entry: Entry {
    if entry.sight is :last_drip(dish) and is_last_drip(evening, dish, entry.at) {
      result.has(entry)
    }
  }

  Dish.all.filter_map(dish => Entry { at: try last_drip(evening, dish), sight: :last_drip(dish) })
}

// This is none if the dish may still be dripping at midnight.
fn last_drip(evening: Evening, dish: Dish) -> Int? {
  claim never panics
  claim every at: Int { (result == at) == is_last_drip(evening, dish, at) }

  last = try evening.landings[Int(dish)].last()
  if last + slowest + fall_time < midnight { last } else { none }
}

pub fn Entry.is_rare(self) -> Bool { @sight is :eclipse | :pour }

pub fn Entry.is_on_at(self, time: Int) -> Bool {
  if @sight is :rhythm(rhythm) { rhythm.is_playing_at(time) } else { (time - @at).abs() <= fanfare }
}

pub fn Entry.is_of(self, rhythm: read Rhythm?) -> Bool { @sight is :rhythm(own) and own == rhythm }

// The sight that the card shows.
pub fn headliner(entries: [Entry], pick: Rhythm?, time: Int) -> Entry? {
  claim if result is some(shown) { entries.has(shown) and shown.is_on_at(time) }

  // An eclipse or a pour takes the card, and nothing else takes it from the pick.
  claim if entries.any(entry => entry.is_on_at(time) and entry.sight is :eclipse | :pour) {
    result is some(shown) and shown.sight is :eclipse | :pour
  } else if entries.any(entry => entry.is_on_at(time) and entry.is_of(pick)) {
    result is some(shown) and shown.is_of(pick)
  }

  entries.first_where(entry => entry.is_on_at(time) and entry.is_rare())
    else entries.first_where(entry => entry.is_on_at(time) and entry.is_of(pick))
    else entries.last_where(entry => entry.is_on_at(time) and entry.sight is :rhythm(_))
}

// When to get there, to see it from its start.
pub fn Entry.arrival(self) -> Int {
  if @sight is :rhythm(_) | :change { @at } else { @at - fanfare }
}

// The sight to go to next.
pub fn next_after(entries: [Entry], time: Int) -> Entry? {
  claim if result is some(next) { entries.has(next) and next.arrival() > time }

  // Going there misses the start of nothing that's still to come.
  claim every entry in entries {
    if entry.arrival() > time { result is some(next) and next.arrival() <= entry.arrival() }
  }

  entries.filter(entry => entry.arrival() > time).min_by(entry => entry.arrival())
}
