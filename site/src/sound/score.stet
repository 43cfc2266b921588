// What there is to hear in a stretch of the evening.
import ../rules/clock { Time }
import ../rules/dish { Dish }
import ../rules/eclipse
import ../rules/evening { Evening }
import ../rules/rack { Peg }
import ../rules/rhythm { Rhythm }

pub type Noise = in_tray | on_dish | pour

// While there's a rhythm, the dishes that aren't in it are hushed, so that it can be picked out.
pub data Plink { dish: Dish, at: Int, noise: Noise, peg: Peg, is_hushed: Bool }

// The drips that land at `from` or later, and before `to`.
pub fn plinks(evening: Evening, rhythms: [Rhythm], from: Time, to: Time) -> List<Plink> {
  require from <= to
  claim never panics
  claim terminates

  // Each drip has one plink, and there are no others. Just the pours sound like pours.
  claim every plink in result { from <= plink.at < to and plink.occurs_in(evening) }
  claim every dish: Dish { has_drips_of(dish, result, evening, from, to) }
  claim has_no_echo(result)

  var heard = List<Plink>()
  for done, dish in Dish.all {
    invariant every plink in heard {
      Int(plink.dish) < done and from <= plink.at < to and plink.occurs_in(evening)
    }

    invariant every other: Dish {
      if Int(other) < done { has_drips_of(other, heard, evening, from, to) }
    }

    invariant has_no_echo(heard)

    drips = evening.landings_between(dish, from - 1, to - 1)
    heard += drips.map(at => plink_of(evening, rhythms, dish, at))
  }

  heard
}

spec fn Plink.occurs_in(self, evening: Evening) -> Bool {
  evening.has_drip(@dish, @at) and (@noise == :pour) == (@dish == :ladle and evening.has_pour(@at))
}

spec fn has_drips_of(dish: Dish, heard: [Plink], evening: Evening, from: Time, to: Time) -> Bool {
  every at in from..to {
    if evening.has_drip(dish, at) {
      any plink in heard { plink.dish == dish and plink.at == at }
    }
  }
}

spec fn has_no_echo(heard: [Plink]) -> Bool {
  every a in 0..heard.size {
    every b in 0..a { heard[a].dish != heard[b].dish or heard[a].at != heard[b].at }
  }
}

fn plink_of(evening: Evening, rhythms: [Rhythm], dish: Dish, at: Time) -> Plink {
  proved require evening.has_drip(dish, at)
  claim never panics
  claim result.dish == dish and result.at == at and result.occurs_in(evening)

  fall = evening.at(at).last_fall(dish) else panic("a drip landed without falling")
  is_caught = evening.plan.rack_at(at).beneath(fall.from) is not none
  noise: Noise = if fall.is_pour() { :pour } else if is_caught { :on_dish } else { :in_tray }
  playing = rhythms.filter(rhythm => rhythm.is_playing_at(at))
  is_left_out = not playing.is_empty() and not playing.any(rhythm => rhythm.has(dish))

  // An eclipse is heard as a full chord.
  is_hushed = is_left_out and not eclipse.all_land(evening, at)
  Plink { dish, at, noise, peg: fall.from.peg, is_hushed }
}
