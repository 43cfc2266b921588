// How the page puts things into words.
import ./dish { Dish }
import ./rack { Rack, is_on_top }

// Such as "Plate, top shelf, peg 4, tilted 1 left, dripping into the tray".
pub fn stance(rack: Rack, dish: Dish) -> Text {
  spot = rack.spot(dish)
  shelf = if is_on_top(spot.peg) { "top" } else { "bottom" }
  side = if spot.tilt < 0 { "left" } else { "right" }
  tilt = if spot.tilt == 0 { "level" } else { "tilted {spot.tilt.abs()} {side}" }
  catcher = rack.beneath(spot)?.name else "tray"
  "{dish.title}, {shelf} shelf, peg {spot.peg / 2 + 1}, {tilt}, dripping into the {catcher}"
}
