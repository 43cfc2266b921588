// The shape of a dish's ribbon. It's wide while the dish drips quickly, and thins as it slows.
import ../rules/clock { Time, midnight, second }
import ../rules/dish { Dish }
import ../rules/drip { Swelling, fall_time, slowest }
import ../rules/evening { Evening }
import ../rules/lens
import ./braid { Braid }
import ./paper { Paper, lane, point }
import ./strand

const sample_pixels = 4.0
const thread_width = 1.0

pub fn outline(evening: Evening, braids: [Braid], dish: Dish, paper: Paper) -> Text {
  // The samples are at fixed times, so that the edge doesn't shimmer as the timeline scrolls.
  step = max(paper.length(sample_pixels), 1)
  closeness = lens.closeness(paper.span)
  braided = braids.filter(it => it.rhythm.has(dish)).map(it => (it.left(paper), it.right(paper)))
  var top = List<Text>(), bottom = List<Text>()
  var drop = next_drop(evening, dish, paper.start / step * step)
  for sample in paper.start / step..=paper.end().ceil_div(step) {
    time = min(sample * step, midnight)
    if drop is some(earlier) and earlier.due <= time { drop = next_drop(evening, dish, time) }
    full_width = width_at(drop, time, closeness)
    width = max(full_width * share_in_lane(paper.x(time), braided, paper.approach()), thread_width)
    top.push(point(paper.x(time), lane(dish) - width / 2.0))
    bottom.push(point(paper.x(time), lane(dish) + width / 2.0))
  }

  "M{top.join(" ")} {bottom.reversed().join(" ")}Z"
}

// How much of a ribbon is in its lane at `x`, from 0 to 1, given the stretches where it's braided.
fn share_in_lane(x: F64, braided: [(F64, F64)], approach: F64) -> F64 {
  var share = 1.0
  for (from, to) in braided {
    share = min(share, (max(from - x, x - to) / approach - 0.5).clamp(0.0, 1.0))
  }

  share
}

// The first of a dish's drops that lets go after `time`. Looking up a moment for each would be
// slow, so it's taken from the landings on either side wherever there are two.
fn next_drop(evening: Evening, dish: Dish, time: Time) -> Swelling? {
  drips = evening.landings[Int(dish)]
  next = drips.partition_point(drip => drip - fall_time <= time)
  if next == drips.size {
    // Any drop that's still to come lets go too late to land tonight.
    return evening.at(max(time, midnight - fall_time)).swelling(dish)
      else evening.at(midnight).swelling(dish)
  }

  due = drips[next] - fall_time
  since = if next == 0 { 0 } else { drips[next - 1] - fall_time }
  if due - since <= slowest { return Swelling { since, due } }

  // The dish had stopped, and something woke it.
  woken = evening.at(due - 1).swelling(dish) else panic("a drop let go without swelling")
  Swelling { since: woken.since, due }
}

// From close up, the ribbon swells with each drop and snaps thin as that lets go.
fn width_at(next: Swelling?, time: Int, closeness: F64) -> F64 {
  drop = next else return thread_width
  if time < drop.since { return thread_width }

  by_pace = min(17.0 * (F64(second) / F64(drop.due - drop.since)).pow(0.55), 21.0)
  by_swelling = 2.0 + 19.0 * F64(time - drop.since) / F64(drop.due - drop.since)
  by_pace + (by_swelling - by_pace) * closeness
}

// A dot for each drip, once there's room to tell them apart. This gives those of one size, which
// are on the braids with this many `rows`. A lane counts as one row.
pub fn beads(evening: Evening, braids: [Braid], dish: Dish, paper: Paper, rows: Int) -> Text {
  if paper.pixels(second) < 6.0 { return "" }
  var dots = ""
  for time in evening.landings_between(dish, paper.start, paper.end()) {
    playing = braids.filter(braid => braid.rhythm.has(dish) and braid.rhythm.is_playing_at(time))
    if playing.is_empty() and rows == 1 { dots += "M{point(paper.x(time), lane(dish))}h0" }
    for braid in playing {
      if braid.rows != rows { continue }
      dots += "M{point(paper.x(time), strand.y_at(braid, dish, paper, time))}h0"
    }
  }

  dots
}
