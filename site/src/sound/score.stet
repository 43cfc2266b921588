// What there is to hear in a stretch of the evening.
import ../rules/dish { Dish }
import ../rules/evening { Evening }
import ../rules/rack { Peg }
import ../rules/rhythm { Rhythm }

pub type Noise = in_tray | on_dish | pour

// While there's a rhythm, the dishes that aren't in it are hushed, so that it can be picked out.
pub data Plink { dish: Dish, at: Int, noise: Noise, peg: Peg, is_hushed: Bool }

// The drips that land at `from` or later, and before `to`.
pub fn plinks(evening: Evening, rhythms: [Rhythm], from: Int, to: Int) -> List<Plink> {
  var heard = List<Plink>()
  for dish in Dish.all {
    for at in evening.landings_between(dish, from - 1, to - 1) {
      fall = evening.at(at).last_fall(dish) else panic("a drip landed without falling")
      is_caught = evening.plan.rack_at(at).beneath(fall.from) is not none
      noise: Noise = if fall.is_pour() { :pour } else if is_caught { :on_dish } else { :in_tray }
      playing = rhythms.filter(rhythm => rhythm.is_playing_at(at))
      is_hushed = not playing.is_empty() and not playing.any(rhythm => rhythm.has(dish))
      heard.push(Plink { dish, at, noise, peg: fall.from.peg, is_hushed })
    }
  }

  // An eclipse is heard as a full chord.
  heard.map(plink => Plink {
    ..plink,
    is_hushed: plink.is_hushed and heard.count(other => other.at == plink.at) < Dish.all.size,
  })
}
