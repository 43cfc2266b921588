// The single changes that can be made to a rack.
import ./dish { Dish }
import ./rack { Peg, Rack, Tilt, last_peg, steepest }

pub type Tweak = tilt(Dish, Tilt) | move(Dish, Peg)

pub fn Tweak.made_to(self, rack: Rack) -> Rack {
  match self {
    :tilt(dish, tilt) => rack.tilted(dish, tilt)
    :move(dish, peg) => rack.moved(dish, peg)
  }
}

// It changes something. A swap is counted once, as a move of its earlier dish.
pub fn Tweak.suits(self, rack: Rack) -> Bool {
  match self {
    :tilt(dish, tilt) => tilt != rack.spot(dish).tilt
    :move(dish, peg) => not (rack.dish_on(peg) is some(other) and Int(other) <= Int(dish))
  }
}

// Tweaks go by dish, then tilts before moves, then from left to right.
pub fn Tweak.rank(self) -> (Int, Int, Int) {
  match self {
    :tilt(dish, tilt) => (Int(dish), 0, tilt)
    :move(dish, peg) => (Int(dish), 1, peg)
  }
}

pub fn all_for(rack: Rack) -> List<Tweak> {
  claim never panics
  claim terminates
  claim every tweak: Tweak { result.has(tweak) == tweak.suits(rack) }

  var tweaks = List<Tweak>()
  for done, dish in Dish.all {
    for tilt in -steepest..=steepest {
      invariant has_all_before((done, 0, tilt), tweaks)

      tweaks.push(:tilt(dish, tilt))
    }

    for peg in 0..=last_peg {
      invariant has_all_before((done, 1, peg), tweaks)

      tweaks.push(:move(dish, peg))
    }
  }

  tweaks.filter(tweak => tweak.suits(rack))
}

spec fn has_all_before(rank: (Int, Int, Int), tweaks: [Tweak]) -> Bool {
  every tweak: Tweak { tweak.rank() >= rank or tweaks.has(tweak) }
}

// Whatever one tilt or move by hand can do to a rack, a tweak that suits it does too.
pub proof fn none_is_left_out(rack: Rack, dish: Dish, tilt: Tilt, peg: Peg) {
  claim Tweak.tilt(dish, tilt).made_to(rack) == rack.tilted(dish, tilt)
  claim Tweak.move(dish, peg).made_to(rack) == rack.moved(dish, peg)
  claim rack.tilted(dish, tilt) == rack or Tweak.tilt(dish, tilt).suits(rack)
  claim rack.moved(dish, peg) == rack
    or Tweak.move(dish, peg).suits(rack)
    or (rack.dish_on(peg) is some(other)
      and Tweak.move(other, rack.spot(dish).peg).suits(rack)
      and rack.moved(other, rack.spot(dish).peg) == rack.moved(dish, peg))
}
