// How the page puts things into words.
import ./almanac { Sight }
import ./clock { minute, second }
import ./dish { Dish }
import ./rack { Peg, Rack, Tilt, is_on_top }
import ./tweak { Tweak }

fn place(peg: Peg) -> Text {
  "{if is_on_top(peg) { "top" } else { "bottom" }} shelf, peg {peg / 2 + 1}"
}

fn lean(tilt: Tilt) -> Text { "{tilt.abs()} {if tilt < 0 { "left" } else { "right" }}" }

// Such as "Plate, top shelf, peg 4, tilted 1 left, dripping into the tray".
pub fn stance(rack: Rack, dish: Dish) -> Text {
  spot = rack.spot(dish)
  tilt = if spot.tilt == 0 { "level" } else { "tilted {lean(spot.tilt)}" }
  catcher = rack.beneath(spot)?.name else "tray"
  "{dish.title}, {place(spot.peg)}, {tilt}, dripping into the {catcher}"
}

pub fn instruction(tweak: Tweak, rack: Rack) -> Text {
  match tweak {
    :tilt(dish, 0) => "Stand the {dish.name} level"
    :tilt(dish, tilt) => "Tilt the {dish.name} {lean(tilt)}"
    :move(dish, peg) if rack.dish_on(peg) is some(other) => "Swap the {dish.name} and the {other.name}"
    :move(dish, peg) => "Move the {dish.name} to the {place(peg)}"
  }
}

pub fn headline(sight: Sight) -> Text {
  match sight {
    :rhythm(rhythm) => "{rhythm.quick.title} and {rhythm.slow.name}"
    :eclipse => "An eclipse"
    :pour => "The ladle tips"
    :last_drip(dish) => "The {dish.name}’s last drip"
    :change => "You shift the dishes"
  }
}

pub fn detail(sight: Sight) -> Text {
  match sight {
    :rhythm(rhythm) =>
      "{rhythm.meter.words}, for {(rhythm.end() - rhythm.start() + minute / 2) / minute} min"
    :eclipse => "all six land together"
    :pour => "and wakes the whole rack"
    :last_drip(_) => "and it nods off"
    :change => "and the future redraws"
  }
}

pub fn countdown(wait: Int) -> Text {
  if wait > 0 { "in {wait.ceil_div(second)}…" } else { "There!" }
}
