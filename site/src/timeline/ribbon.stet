// The shape of a dish's ribbon. It's wide while the dish drips quickly, and thins as it slows.
import ../rules/clock { second }
import ../rules/dish { Dish }
import ../rules/drip { fall_time, slowest }
import ../rules/evening { Evening }
import ../rules/lens
import ./braid { Braid }
import ./paper { Paper, lane, point }
import ./strand

const sample_pixels = 4.0
const thread_width = 1.0

pub fn outline(evening: Evening, braids: [Braid], dish: Dish, paper: Paper) -> Text {
  // The samples are at fixed times, so that the edge doesn't shimmer as the timeline scrolls.
  step = max(paper.length(sample_pixels), 1)
  closeness = lens.closeness(paper.span)
  braided = braids.filter(it => it.rhythm.has(dish)).map(it => (it.left(paper), it.right(paper)))
  var top = List<Text>(), bottom = List<Text>()
  for sample in paper.start / step..=paper.end().ceil_div(step) {
    time = sample * step
    full_width = width_at(evening.landings[Int(dish)], time, closeness)
    width = max(full_width * share_in_lane(paper.x(time), braided, paper.approach()), thread_width)
    top.push(point(paper.x(time), lane(dish) - width / 2.0))
    bottom.push(point(paper.x(time), lane(dish) + width / 2.0))
  }

  "M{top.join(" ")} {bottom.reversed().join(" ")}Z"
}

// How much of a ribbon is in its lane at `x`, from 0 to 1, given the stretches where it's braided.
fn share_in_lane(x: F64, braided: [(F64, F64)], approach: F64) -> F64 {
  var share = 1.0
  for (from, to) in braided {
    share = min(share, (max(from - x, x - to) / approach - 0.5).clamp(0.0, 1.0))
  }

  share
}

// From close up, the ribbon swells with each drop and snaps thin as that lets go.
fn width_at(drips: [Int], time: Int, closeness: F64) -> F64 {
  next = drips.partition_point(drip => drip - fall_time <= time)
  lets_go = (drips.get(next) else return thread_width) - fall_time
  began = if next == 0 { 0 } else { drips[next - 1] - fall_time }
  if lets_go - began > slowest { return thread_width }

  by_pace = min(17.0 * (F64(second) / F64(lets_go - began)).pow(0.55), 21.0)
  by_swelling = 2.0 + 19.0 * F64(time - began) / F64(lets_go - began)
  by_pace + (by_swelling - by_pace) * closeness
}

// A dot for each drip, once there's room to tell them apart.
pub fn beads(evening: Evening, braids: [Braid], dish: Dish, paper: Paper) -> Text {
  if paper.pixels(second) < 6.0 { return "" }
  var dots = ""
  for time in evening.landings_between(dish, paper.start, paper.end()) {
    playing = braids.filter(braid => braid.rhythm.has(dish) and braid.rhythm.is_playing_at(time))
    if playing.is_empty() { dots += "M{point(paper.x(time), lane(dish))}h0" }
    for braid in playing {
      dots += "M{point(paper.x(time), strand.y_at(braid, dish, paper, time))}h0"
    }
  }

  dots
}
