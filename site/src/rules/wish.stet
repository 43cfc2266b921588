// A sight that someone would like to see.
import ./almanac { Entry, Sight }
import ./dish { Dish }
import ./rhythm { Meter }

// Either dish may be the quicker. With no meter, any will do.
pub data Pairing { one: Dish, other: Dish, meter: Meter? = none } where one != other

pub type Wish = eclipse | pour | rhythm(Pairing)

pub fn Wish.is_met_by(self, sight: Sight) -> Bool {
  claim never panics
  claim result == match self {
    :eclipse => sight is :eclipse
    :pour => sight is :pour
    :rhythm(pair) => sight is :rhythm(played)
      and ((played.quick, played.slow) == (pair.one, pair.other)
        or (played.slow, played.quick) == (pair.one, pair.other))
      and not (pair.meter is some(meter) and meter != played.meter)
  }

  match (self, sight) {
    (:eclipse, :eclipse) | (:pour, :pour) => true
    (:rhythm(pair), :rhythm(played)) => played.has(pair.one)
      and played.has(pair.other)
      and (pair.meter else played.meter) == played.meter
    else => false
  }
}

// The first wished sight that begins after a time.
pub fn Wish.first_after(self, entries: [Entry], time: Int) -> Entry? {
  claim never panics
  claim terminates
  claim if result is some(first) {
    entries.has(first) and first.at > time and @is_met_by(first.sight)
  }

  claim every entry in entries {
    if entry.at > time and @is_met_by(entry.sight) {
      result is some(first) and first.at <= entry.at
    }
  }

  entries.filter(entry => entry.at > time and @is_met_by(entry.sight)).min_by(entry => entry.at)
}
