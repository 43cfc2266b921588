// The six things that were washed up.

// - `drops` is how much water it comes out of the sink with.
// - `cling` is how hard it holds on to that. Divided by the drops that it has left, it gives the
//   milliseconds from one drip to the next, which is why every dish slows as it empties.
// - `drafts_a_drop` is how many drafts it takes to dry one drop off it.
pub table Dish | title: Str | drops: Size | cling: Int | drafts_a_drop: Int {
  colander     | "Colander" | 9_900       | 8_400_000  | 1
  saucer       | "Saucer"   | 7_300       | 10_700_000 | 1
  teapot       | "Teapot"   | 4_100       | 6_000_000  | 1
  mug          | "Mug"      | 1_400       | 7_200_000  | 1
  plate        | "Plate"    | 9_200       | 12_000_000 | 1
  ladle        | "Ladle"    | 1_400       | 12_000_000 | 3
}

pub const dish_count = 6

// The dish that's chosen when the page opens, and by a link that names none.
pub const first_chosen = Dish.plate
