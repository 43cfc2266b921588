// How the page puts things into words.
import ./almanac { Sight }
import ./clock { minute, second }
import ./dish { Dish }
import ./rack { Rack, is_on_top }

// Such as "Plate, top shelf, peg 4, tilted 1 left, dripping into the tray".
pub fn stance(rack: Rack, dish: Dish) -> Text {
  spot = rack.spot(dish)
  shelf = if is_on_top(spot.peg) { "top" } else { "bottom" }
  side = if spot.tilt < 0 { "left" } else { "right" }
  tilt = if spot.tilt == 0 { "level" } else { "tilted {spot.tilt.abs()} {side}" }
  catcher = rack.beneath(spot)?.name else "tray"
  "{dish.title}, {shelf} shelf, peg {spot.peg / 2 + 1}, {tilt}, dripping into the {catcher}"
}

pub fn headline(sight: Sight) -> Text {
  match sight {
    :rhythm(rhythm) => "{rhythm.quick.title} and {rhythm.slow.name}"
    :eclipse => "An eclipse"
    :pour => "The ladle tips"
    :last_drip(dish) => "The {dish.name}’s last drip"
    :change => "You shift the dishes"
  }
}

pub fn detail(sight: Sight) -> Text {
  match sight {
    :rhythm(rhythm) =>
      "{rhythm.meter.words}, for {(rhythm.end() - rhythm.start() + minute / 2) / minute} min"
    :eclipse => "all six land together"
    :pour => "and wakes the whole rack"
    :last_drip(_) => "and it nods off"
    :change => "and the future redraws"
  }
}

pub fn countdown(wait: Int) -> Text {
  if wait > 0 { "in {wait.ceil_div(second)}…" } else { "There!" }
}
