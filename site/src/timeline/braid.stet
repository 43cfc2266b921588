// Where each rhythm's braid goes on the timeline.
import ../rules/dish { Dish, dish_count }
import ../rules/rhythm { Rhythm }
import ./paper { Paper, lane, lane_height }

pub data Braid { rhythm: Rhythm, y: F64 }

// Braids go between the lanes, where they hide no ribbon. Each takes the gap nearest to its two
// dishes that another braid isn't using.
pub fn lay_out(rhythms: [Rhythm]) -> List<Braid> {
  claim result.map(braid => braid.rhythm) == rhythms

  // No braid lies over another while both rhythms play.
  claim have_room(result)

  gaps = List.filled_by(dish_count - 1, gap => lane(:colander) + (F64(gap) + 0.5) * lane_height)
  var braids = List<Braid>()
  for rhythm in rhythms {
    halfway = (lane(rhythm.quick) + lane(rhythm.slow)) / 2.0
    taken = braids.filter(other => other.rhythm.end() > rhythm.start()).map(other => other.y)
    y = gaps.min_by(gap => (taken.count(it => it == gap), (gap - halfway).abs())) else halfway
    braids.push(Braid { rhythm, y })
  }

  braids
}

spec fn have_room(braids: [Braid]) -> Bool {
  every later in 0..braids.size {
    every earlier in 0..later {
      (one, other) = (braids[earlier], braids[later])
      max(one.rhythm.start(), other.rhythm.start()) > min(one.rhythm.end(), other.rhythm.end())
        or (one.y - other.y).abs() >= lane_height
    }
  }
}

pub fn Braid.left(self, paper: Paper) -> F64 { paper.x(@rhythm.start()) }
pub fn Braid.right(self, paper: Paper) -> F64 { paper.x(@rhythm.end()) }

pub fn Braid.is_on(self, paper: Paper) -> Bool {
  @right(paper) + 2.0 * paper.approach() > paper.left
    and @left(paper) - 2.0 * paper.approach() < paper.right
}
