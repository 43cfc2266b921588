// How the page puts things into words.
import ./almanac { Entry, Sight }
import ./clock { minute, second }
import ./dish { Dish }
import ./offer { Offer }
import ./rack { Peg, Rack, Tilt, is_on_top }
import ./search { Search }
import ./tweak { Tweak }
import ./wish { Wish }

fn place(peg: Peg) -> Text {
  "{if is_on_top(peg) { "top" } else { "bottom" }} shelf, peg {peg / 2 + 1}"
}

fn lean(tilt: Tilt) -> Text { "{tilt.abs()} {if tilt < 0 { "left" } else { "right" }}" }

// Such as "Plate, top shelf, peg 4, tilted 1 left, dripping into the tray".
pub fn stance(rack: Rack, dish: Dish) -> Text {
  spot = rack.spot(dish)
  tilt = if spot.tilt == 0 { "level" } else { "tilted {lean(spot.tilt)}" }
  catcher = rack.beneath(spot)?.name else "tray"
  "{dish.title}, {place(spot.peg)}, {tilt}, dripping into the {catcher}"
}

pub fn instruction(tweak: Tweak, rack: Rack) -> Text {
  match tweak {
    :tilt(dish, 0) => "Stand the {dish.name} level"
    :tilt(dish, tilt) => "Tilt the {dish.name} {lean(tilt)}"
    :move(dish, peg) if rack.dish_on(peg) is some(other) =>
      "Swap the {dish.name} and the {other.name}"
    :move(dish, peg) => "Move the {dish.name} to the {place(peg)}"
  }
}

pub fn headline(sight: Sight) -> Text {
  match sight {
    :rhythm(rhythm) => "{rhythm.quick.title} and {rhythm.slow.name}"
    :eclipse => "An eclipse"
    :pour => "The ladle tips"
    :last_drip(dish) => "The {dish.name}’s last drip"
    :change => "You shift the dishes"
  }
}

pub fn detail(sight: Sight) -> Text {
  match sight {
    :rhythm(rhythm) =>
      "{rhythm.meter.words}, for {(rhythm.end() - rhythm.start() + minute / 2) / minute} min"
    :eclipse => "all six land together"
    :pour => "and wakes the whole rack"
    :last_drip(_) => "and it nods off"
    :change => "and the future redraws"
  }
}

pub fn countdown(wait: Int) -> Text {
  if wait > 0 { "in {wait.ceil_div(second)}…" } else { "There!" }
}

pub fn wished(wish: Wish) -> Text {
  match wish {
    :eclipse => "an eclipse"
    :pour => "a pour"
    :rhythm(pair) =>
      "the {pair.one.name} and the {pair.other.name}, {pair.meter?.words else "in any meter"}"
  }
}

// What a search has come to, once it has finished or been stopped.
pub fn verdict(search: Search) -> Text {
  offers = search.offers.size.with_noun("offer", "offers")
  if not search.is_finished() {
    return "Stopped at {search.tried()} of {search.size} changes, with {offers}. There may be more."
  }

  sooner = if search.question.coming() is none { "" } else { " a minute or more sooner" }
  if search.offers.is_empty() {
    "No offer: no single change brings it{sooner}."
  } else {
    "{offers} to bring it{sooner}:"
  }
}

// Such as "Teapot and colander at 11:36, three against two".
pub fn promise(entry: Entry) -> Text {
  meter = if entry.sight is :rhythm(rhythm) { ", {rhythm.meter.words}" } else { "" }
  "{headline(entry.sight)} at {clock.to_the_minute(entry.at)}{meter}"
}

pub fn cost(offer: Offer) -> Text {
  trade = "gains {offer.gained.size.with_noun("sight", "sights")}, loses {offer.lost.size}"
  if offer.rubs_out == 0 { trade } else { "{trade}, rubs out {later_changes(offer.rubs_out)}" }
}

pub fn later_changes(count: Int) -> Text { count.with_noun("later change", "later changes") }

pub fn left_idle(count: Int) -> Text {
  pronoun = if count == 1 { "it" } else { "they" }
  "That left {later_changes(count)} with nothing to do, so {pronoun} went too."
}
