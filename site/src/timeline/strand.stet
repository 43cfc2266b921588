// The shape of one dish's part in a braid. It leaves its lane and winds round the other dish's,
// crossing where their drips land together.
import math { pi }
import ../rules/dish { Dish }
import ./braid { Braid }
import ./paper { Paper, lane, point }

const tightest_twist = 9.5
const swing = 6.5

// Its paths, under and over the other strand.
pub data Strand { key dish: Dish, under: Text = "", over: Text = "" }

pub fn Strand.new(braid: Braid, dish: Dish, paper: Paper) -> Strand {
  xs = crossings(braid, paper).map(time => paper.x(time))
  var strand = Strand { dish }
  for twist in 0..xs.size - 1 {
    (from, to) = (xs[twist], xs[twist + 1])
    if to < paper.left or from > paper.right { continue }

    // A strand passes over the other on its way up, and under it on its way down.
    y = peak(braid, dish, twist)
    (out, back) =
      (arc(from, braid.y(), (from + to) / 2.0, y), arc(to, braid.y(), (from + to) / 2.0, y))
    strand.over += if y < braid.y() { out } else { back }
    strand.under += if y < braid.y() { back } else { out }
  }

  strand
}

// The bar lines at which the strands cross. From further away there's only room for some of them,
// but those always include the first and the last.
fn crossings(braid: Braid, paper: Paper) -> List<Int> {
  bars = braid.rhythm.bar_lines.size - 1
  twists =
    ((braid.right(paper) - braid.left(paper)) / tightest_twist).round().to_int_clamped(2, bars)
  List.filled_by(twists + 1, twist => braid.rhythm.bar_lines[twist * bars / twists])
}

// The furthest that a strand swings in a twist. The one from the higher lane dips first.
fn peak(braid: Braid, dish: Dish, twist: Int) -> F64 {
  is_higher = lane(dish) < max(lane(braid.rhythm.quick), lane(braid.rhythm.slow))
  braid.y() + braid.scale() * if is_higher == (twist % 2 == 0) { swing } else { -swing }
}

// Very nearly a quarter of a sine wave, from a crossing to a peak.
fn arc(x: F64, y: F64, peak_x: F64, peak_y: F64) -> Text {
  "M{point(x, y)}Q{point(x + (peak_x - x) * 0.6, peak_y)} {point(peak_x, peak_y)}"
}

// A strand's path to and from its braid. `braids` has the others on the timeline too, since it may
// run straight on to the next.
pub fn leads(braid: Braid, dish: Dish, braids: [Braid], paper: Paper) -> Text {
  (left, right) = (braid.left(paper), braid.right(paper))
  is_joined = braids.any(other => runs_on(dish, other, braid, paper))
  arrival = if is_joined { "" } else { lead(left - paper.approach(), lane(dish), left, braid.y()) }
  if braids.first_where(other => runs_on(dish, braid, other, paper)) is some(next) {
    return "{arrival}M{point(right, braid.y())} {point(next.left(paper), next.y())}"
  }

  arrival + lead(right + paper.approach(), lane(dish), right, braid.y())
}

// Whether a dish is in two braids that are too close for it to get back to its lane in between.
fn runs_on(dish: Dish, first: Braid, second: Braid, paper: Paper) -> Bool {
  first.rhythm.has(dish)
    and second.rhythm.has(dish)
    and 0.0 <= second.left(paper) - first.right(paper) < 1.5 * paper.approach()
}

fn lead(lane_x: F64, lane_y: F64, x: F64, y: F64) -> Text {
  (across, down) = (x - lane_x, y - lane_y)
  "M{point(lane_x, lane_y)}C{point(lane_x + across * 0.7, lane_y)} "
    + "{point(x - across * 0.45, y - down * 0.35)} {point(x, y)}"
}

// How high a dish's strand is at a time in its rhythm.
pub fn y_at(braid: Braid, dish: Dish, paper: Paper, time: Int) -> F64 {
  times = crossings(braid, paper)
  next = times.partition_point(crossing => crossing <= time)
  if next == 0 or next == times.size { return braid.y() }
  share = F64(time - times[next - 1]) / F64(times[next] - times[next - 1])
  braid.y() + (peak(braid, dish, next - 1) - braid.y()) * (share * pi).sin()
}
