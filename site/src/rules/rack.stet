// Where the dishes stand, and so where each one's drips go.
import ./dish { Dish, dish_count }

pub const last_peg = 8
pub const steepest = 3

// The pegs zigzag from left to right, so each one on the top shelf is over a gap in the bottom one.
//
//     1   3   5   7
//   0   2   4   6   8
pub type Peg = Int where 0 <= it <= last_peg

// How many notches a dish leans to the right, or to the left if it's negative.
pub type Tilt = Int where -steepest <= it <= steepest

pub data Spot { peg: Peg, tilt: Tilt }

pub fn is_on_top(peg: Peg) -> Bool { peg % 2 == 1 }

pub type Rack { spots: [Spot; dish_count] }
  // No two dishes share a peg.
  claim every a in 0..dish_count {
    every b in 0..a { @spots[a].peg != @spots[b].peg }
  }

// The rack as it's left after the washing-up. The teapot feeds the mug, and the plate leans away
// from the ladle.
pub fn Rack.new() -> Rack {
  Rack {
    spots: [
      Spot { peg: 1, tilt: -2 },
      Spot { peg: 2, tilt: 1 },
      Spot { peg: 3, tilt: 2 },
      Spot { peg: 4, tilt: 1 },
      Spot { peg: 7, tilt: -1 },
      Spot { peg: 8, tilt: 0 },
    ],
  }
}

// Returns none if two dishes would share a peg.
pub fn Rack.from_spots(spots: [Spot; dish_count]) -> Rack? {
  for at, spot in spots {
    if spots[..at].any(other => other.peg == spot.peg) { return none }
  }

  Rack { spots }
}

pub fn Rack.spot(self, dish: Dish) -> Spot { @spots[Int(dish)] }

pub fn Rack.dish_on(self, peg: Int) -> Dish? {
  claim every dish: Dish { (result == dish) == (@spot(dish).peg == peg) }

  Dish.all.first_where(dish => @spot(dish).peg == peg)
}

// The dish that catches what falls from a spot, or none if that falls through to the tray.
pub fn Rack.beneath(self, spot: Spot) -> Dish? {
  // Water never runs uphill.
  claim if result is some(catcher) { is_on_top(spot.peg) and not is_on_top(@spot(catcher).peg) }

  // It's caught by whatever is on the next peg along, on the side that it leans to.
  claim every dish: Dish {
    side = @spot(dish).peg - spot.peg
    (result == dish) == (is_on_top(spot.peg) and side.abs() == 1 and side * spot.tilt > 0)
  }

  if spot.tilt == 0 or not is_on_top(spot.peg) { return none }
  @dish_on(if spot.tilt < 0 { spot.peg - 1 } else { spot.peg + 1 })
}

// Puts a dish on a peg. If another is there already, the two change places.
pub fn Rack.moved(self, dish: Dish, peg: Peg) -> Rack {
  claim result.spot(dish).peg == peg
  claim every other: Dish { result.spot(other).tilt == @spot(other).tilt }
  claim every other: Dish {
    was_on = @spot(other).peg
    other == dish or result.spot(other).peg == if was_on == peg { @spot(dish).peg } else { was_on }
  }

  var spots = @spots
  if @dish_on(peg) is some(other) { spots[Int(other)].peg = @spot(dish).peg }
  spots[Int(dish)].peg = peg
  Rack { spots }
}

pub fn Rack.tilted(self, dish: Dish, tilt: Tilt) -> Rack {
  claim result.spot(dish) == Spot { ..@spot(dish), tilt }
  claim every other: Dish { other == dish or result.spot(other) == @spot(other) }

  var spots = @spots
  spots[Int(dish)].tilt = tilt
  Rack { spots }
}

// Does to this rack what turned `before` into `after`. Each dish that was moved goes to the same
// peg, as if by hand, and each that was tilted ends at the same tilt.
pub fn Rack.redone(self, before: Rack, after: Rack) -> Rack {
  claim never panics
  claim terminates
  claim result.is_redone(self, before, after)
  claim if self == before { result == after }

  var rack = self
  for done, dish in Dish.all {
    invariant rack.is_redone_for(done, self, before, after)

    (from, to) = (before.spot(dish), after.spot(dish))
    if to.peg != from.peg { rack = rack.moved(dish, to.peg) }
    if to.tilt != from.tilt { rack = rack.tilted(dish, to.tilt) }
  }

  rack
}

// This is what becomes of `standing` at a change that once turned `before` into `after`.
pub spec fn Rack.is_redone(self, standing: Rack, before: Rack, after: Rack) -> Bool {
  @is_redone_for(dish_count, standing, before, after)
}

// The same, counting only what the change did to the first `done` dishes.
spec fn Rack.is_redone_for(self, done: Int, standing: Rack, before: Rack, after: Rack) -> Bool {
  every dish: Dish {
    (was, now, then) = (standing.spot(dish), @spot(dish), after.spot(dish))
    is_tilted = Int(dish) < done and then.tilt != before.spot(dish).tilt
    is_in_the_way = any other: Dish {
      is_moved(other, done, before, after) and after.spot(other).peg == was.peg
    }

    has_its_peg = if is_moved(dish, done, before, after) {
      now.peg == then.peg
    } else if is_in_the_way {
      any other: Dish {
        is_moved(other, done, before, after) and standing.spot(other).peg == now.peg
      }
    } else {
      now.peg == was.peg
    }

    has_its_peg and now.tilt == if is_tilted { then.tilt } else { was.tilt }
  }
}

spec fn is_moved(dish: Dish, done: Int, before: Rack, after: Rack) -> Bool {
  Int(dish) < done and after.spot(dish).peg != before.spot(dish).peg
}
