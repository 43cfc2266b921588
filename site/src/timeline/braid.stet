// Where each rhythm's braid goes on the timeline.
import ../rules/dish { Dish, dish_count }
import ../rules/rhythm { Rhythm }
import ./paper { Paper, lane, lane_height }

// Braids go in the gaps between the lanes, which are counted from the top. Where a gap is crowded,
// it's split into `rows`, and each braid is drawn that many times finer to fit its own `row`.
pub data Braid { rhythm: Rhythm, gap: Int, row: Int = 0, rows: Int = 1 }

// Braids are in one `crowd` if they share a gap at any time, or are linked by others that do.
data Place { rhythm: Rhythm, gap: Int, row: Int, crowd: Int }

pub fn lay_out(rhythms: [Rhythm]) -> List<Braid> {
  claim result.map(braid => braid.rhythm) == rhythms
  claim every braid in result {
    0 <= braid.gap < dish_count - 1 and 0 <= braid.row < braid.rows
  }

  // No braid lies over another while both rhythms play.
  claim have_room(result)

  var places = List<Place>()
  for rhythm in rhythms {
    invariant every place in places { 0 <= place.gap < dish_count - 1 and 0 <= place.row }
    invariant are_in_their_crowds(places)

    place = best_place(rhythm, places)
    joined = in_the_way(rhythm, place.gap, places).map(other => other.crowd)
    for edit other in places {
      if joined.has(other.crowd) { other.crowd = place.crowd }
    }

    places.push(place)
  }

  places.map(it => Braid {
    rhythm: it.rhythm,
    gap: it.gap,
    row: it.row,
    rows: rows_of(it.crowd, places),
  })
}

spec fn have_room(braids: [Braid]) -> Bool {
  every later in 0..braids.size {
    every earlier in 0..later {
      (one, other) = (braids[earlier], braids[later])
      if one.gap == other.gap and play_together(one.rhythm, other.rhythm) {
        one.rows == other.rows and one.row != other.row
      }
    }
  }
}

spec fn are_in_their_crowds(places: [Place]) -> Bool {
  every later in 0..places.size {
    every earlier in 0..later {
      (one, other) = (places[earlier], places[later])
      if one.gap == other.gap and play_together(one.rhythm, other.rhythm) {
        one.crowd == other.crowd and one.row != other.row
      }
    }
  }
}

spec fn play_together(one: Rhythm, other: Rhythm) -> Bool {
  max(one.start(), other.start()) <= min(one.end(), other.end())
}

// A rhythm takes the first free row of the emptiest gap, as near to its two dishes as it can.
fn best_place(rhythm: Rhythm, places: [Place]) -> Place {
  claim result.rhythm == rhythm and 0 <= result.gap < dish_count - 1 and 0 <= result.row
  claim every other in places {
    if other.gap == result.gap and play_together(other.rhythm, rhythm) { other.row != result.row }
  }

  gaps = List.filled_by(dish_count - 1, gap => gap)
  halfway = (lane(rhythm.quick) + lane(rhythm.slow)) / 2.0
  taken = gaps.map(gap => in_the_way(rhythm, gap, places).map(other => other.row))
  gap = gaps.min_by(it => (taken[it].size, first_free(taken[it]), (y_in(it, 0.5) - halfway).abs()))
    else panic("there are no gaps")
  Place { rhythm, gap, row: first_free(taken[gap]), crowd: places.size }
}

fn in_the_way(rhythm: Rhythm, gap: Int, places: [Place]) -> List<Place> {
  places.filter(
    it => it.gap == gap and it.rhythm.start() <= rhythm.end() and rhythm.start() <= it.rhythm.end()
  )
}

fn first_free(taken: [Int]) -> Int {
  var row = 0
  while taken.has(row) { row += 1 }
  row
}

fn rows_of(crowd: Int, places: [Place]) -> Int {
  claim every place in places { place.crowd != crowd or place.row < result }

  var rows = 1
  for place in places {
    if place.crowd == crowd { rows = max(rows, place.row + 1) }
  }

  rows
}

// The height that's this share of the way down a gap.
fn y_in(gap: Int, share: F64) -> F64 { lane(:colander) + (F64(gap) + share) * lane_height }

pub fn Braid.y(self) -> F64 { y_in(@gap, (F64(@row) + 0.5) * @scale()) }
pub fn Braid.scale(self) -> F64 { 1.0 / F64(@rows) }
pub fn Braid.left(self, paper: Paper) -> F64 { paper.x(@rhythm.start()) }
pub fn Braid.right(self, paper: Paper) -> F64 { paper.x(@rhythm.end()) }

pub fn Braid.is_on(self, paper: Paper) -> Bool {
  @right(paper) + 2.0 * paper.approach() > paper.left
    and @left(paper) - 2.0 * paper.approach() < paper.right
}
