// The single changes that can be made to a rack.
import ./dish { Dish }
import ./rack { Peg, Rack, Tilt, last_peg, steepest }

pub type Tweak = tilt(Dish, Tilt) | move(Dish, Peg)

pub fn Tweak.made_to(self, rack: Rack) -> Rack {
  match self {
    :tilt(dish, tilt) => rack.tilted(dish, tilt)
    :move(dish, peg) => rack.moved(dish, peg)
  }
}

// It changes something. A swap is counted once, as a move of its earlier dish.
pub fn Tweak.suits(self, rack: Rack) -> Bool {
  match self {
    :tilt(dish, tilt) => tilt != rack.spot(dish).tilt
    :move(dish, peg) => not (rack.dish_on(peg) is some(other) and Int(other) <= Int(dish))
  }
}

// Tweaks go by dish, then tilts before moves, then from left to right.
pub fn Tweak.rank(self) -> (Int, Int, Int) {
  match self {
    :tilt(dish, tilt) => (Int(dish), 0, tilt)
    :move(dish, peg) => (Int(dish), 1, peg)
  }
}

pub fn all_for(rack: Rack) -> List<Tweak> {
  claim never panics
  claim terminates
  claim every tweak: Tweak { result.has(tweak) == tweak.suits(rack) }

  var tweaks = List<Tweak>()
  for dish in Dish.all {
    for tilt in -steepest..=steepest { tweaks.push(:tilt(dish, tilt)) }
    for peg in 0..=last_peg { tweaks.push(:move(dish, peg)) }
  }

  tweaks.filter(tweak => tweak.suits(rack))
}
