// The six things that were washed up.

// - `drops` is how much water it comes out of the sink with.
// - `cling` is how hard it holds on to that. Divided by the drops that it has left, it gives the
//   milliseconds from one drip to the next, which is why every dish slows as it empties.
// - `drafts_a_drop` is how many drafts it takes to dry one drop off it.
pub table Dish | title: Str | drops: Size | cling: Int | drafts_a_drop: Int {
  colander     | "Colander" | 7_000       | 6_400_000  | 1
  saucer       | "Saucer"   | 4_900       | 9_300_000  | 1
  teapot       | "Teapot"   | 5_900       | 9_500_000  | 1
  mug          | "Mug"      | 2_700       | 9_000_000  | 1
  plate        | "Plate"    | 9_200       | 10_400_000 | 1
  ladle        | "Ladle"    | 1_400       | 12_100_000 | 3
}

pub const dish_count = 6
