// Where each doodle goes in the strip above the ribbons, so that it hides none of another kind.
import ../rules/almanac { Entry }
import ./paper { Paper }
import ./sights { sharing_distance }

pub const full_size = 38.0

const least_size = full_size / 2.0

// Doodles shrink before they fill more of the strip than this, so that they stay near their times.
const fullest = 2.0 / 3.0

pub data Placed { entry: Entry, x: F64, size: F64 }

// Takes the doodles in order of time, and returns them in the order to draw them.
pub fn place(doodles: [Entry], paper: Paper) -> List<Placed> {
  size = (fullest * paper.width() / F64(doodles.size)).clamp(least_size, full_size)
  room = paper.width() - size
  step = min(size, room / F64(max(doodles.size - 1, 1)))

  // This is how far each would be from the first, if they were packed as tightly as they may be.
  var packed = List<F64>(), length = 0.0
  for at, doodle in doodles {
    if at > 0 {
      length += if doodle.sight == doodles[at - 1].sight {
        min(step, sharing_distance)
      } else {
        step
      }
    }

    packed.push(length)
  }

  // They stay that far apart so long as none slides less far from there than the one before it.
  slides = never_falling(List.filled_by(doodles.size, at => paper.x(doodles[at].at) - packed[at]))
  var placed = List.filled_by(doodles.size, at => {
    slide = min(max(slides[at], size / 2.0), size / 2.0 + room - length)
    Placed { entry: doodles[at], x: packed[at] + slide, size }
  })

  // Once they have to overlap, the eclipses go on top.
  if step < size { placed.sort_by(it => it.entry.sight is :eclipse) }
  placed
}

// Where numbers are out of order, they meet halfway. The others stay as they are.
fn never_falling(numbers: [F64]) -> List<F64> {
  var highest_so_far: List<F64> = numbers, lowest_to_come: List<F64> = numbers
  for at in 1..numbers.size {
    highest_so_far[at] = max(highest_so_far[at - 1], numbers[at])
  }

  for at in reverse 1..numbers.size {
    lowest_to_come[at - 1] = min(numbers[at - 1], lowest_to_come[at])
  }

  List.filled_by(numbers.size, at => (highest_so_far[at] + lowest_to_come[at]) / 2.0)
}
