// All that's worth going to see in an evening, in order.
import ./clock { midnight, second }
import ./dish { Dish }
import ./drip { fall_time, slowest }
import ./eclipse
import ./evening { Evening }
import ./rhythm { Rhythm }

pub type Sight = rhythm(Rhythm) | eclipse | pour | last_drip(Dish) | change

pub data Entry { at: Int, sight: Sight }

// An eclipse or a pour is over in a blink, so it's announced for this long before and after.
pub const fanfare = 4 * second

pub fn compile(evening: Evening, rhythms: [Rhythm]) -> List<Entry> {
  var entries = evening.plan.changes.map(change => Entry { at: change.at, sight: :change })
  for rhythm in rhythms {
    entries.push(Entry { at: rhythm.start(), sight: :rhythm(rhythm) })
  }

  for at in eclipse.find_all(evening) { entries.push(Entry { at, sight: :eclipse }) }
  for at in evening.pours { entries.push(Entry { at, sight: :pour }) }
  for dish in Dish.all {
    if evening.landings[Int(dish)].last() is some(at) and at + slowest + fall_time < midnight {
      entries.push(Entry { at, sight: :last_drip(dish) })
    }
  }

  entries.sort_by(entry => entry.at)
  entries
}

pub fn Entry.is_rare(self) -> Bool { @sight is :eclipse | :pour }

pub fn Entry.is_on_at(self, time: Int) -> Bool {
  if @sight is :rhythm(rhythm) { rhythm.is_playing_at(time) } else { (time - @at).abs() <= fanfare }
}

// When to get there, to see it from its start.
pub fn Entry.arrival(self) -> Int {
  if @sight is :rhythm(_) | :change { @at } else { @at - fanfare }
}
