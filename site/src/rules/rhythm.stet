// Finds where two dishes drip in rhythm. It looks only at when their drips land.
import ./clock { Time, midnight, minute }
import ./dish { Dish }
import ./evening { Evening }
import ./rack { Rack }
import ./proofs/watching { is_in_order }

part proofs/rhythm
part proofs/earned

// Two dishes often agree for a few bars by chance. Marking all of those would bury the timeline.
const fewest_bars = 8
const briefest = 3 * minute

pub type Beats = Int where 1 <= it <= 5

// How many times the quicker and the slower dish drip in each bar.
pub table Meter | quick: Beats | slow: Beats | words: Str {
  unison        | 1            | 1           | "in step"
  two_one       | 2            | 1           | "two against one"
  three_one     | 3            | 1           | "three against one"
  three_two     | 3            | 2           | "three against two"
  four_three    | 4            | 3           | "four against three"
  five_two      | 5            | 2           | "five against two"
  five_three    | 5            | 3           | "five against three"
}

// The `bar_lines` are the times at which the two dishes land together.
pub data Rhythm { quick: Dish, slow: Dish, meter: Meter, bar_lines: List<Int> }
  where bar_lines.size > fewest_bars

pub fn Rhythm.start(self) -> Int { @bar_lines[0] }
pub fn Rhythm.end(self) -> Int { @bar_lines[@bar_lines.size - 1] }
pub fn Rhythm.is_playing_at(self, time: Int) -> Bool { @start() <= time <= @end() }
pub fn Rhythm.has(self, dish: Dish) -> Bool { dish == @quick or dish == @slow }

// This much tells a rhythm from the others of its evening.
pub data RhythmId { quick: Dish, slow: Dish, start: Int }

pub fn Rhythm.id(self) -> RhythmId { RhythmId { quick: @quick, slow: @slow, start: @start() } }

// The start and end of the bar that a time is in, or else of the nearest bar.
pub fn Rhythm.bar_at(self, time: Int) -> (Int, Int) {
  next = @bar_lines.partition_point(line => line <= time).clamp(1, @bar_lines.size - 1)
  (@bar_lines[next - 1], @bar_lines[next])
}

// One drip lands exactly at `from`, and `beats` drips later one lands exactly at `to`. Each gap on
// the way is within an eighth of an even beat.
spec fn fills_bar(drips: [Int], beats: Int, from: Int, to: Int) -> Bool {
  opaque
  any first in 0..drips.size - beats {
    drips[first] == from and drips[first + beats] == to and every at in first..first + beats {
      from - to <= 8 * ((drips[at + 1] - drips[at]) * beats - (to - from)) <= to - from
    }
  }
}

spec fn is_played(quick: [Int], slow: [Int], meter: Meter, bar_lines: [Int]) -> Bool {
  every bar in 1..bar_lines.size {
    fills_bar(quick, meter.quick, bar_lines[bar - 1], bar_lines[bar])
      and fills_bar(slow, meter.slow, bar_lines[bar - 1], bar_lines[bar])
  }
}

spec fn is_long(bar_lines: [Int]) -> Bool {
  bar_lines.size > fewest_bars and bar_lines[bar_lines.size - 1] - bar_lines[0] >= briefest
}

pub spec fn Rhythm.occurs_in(self, evening: Evening) -> Bool {
  @quick != @slow
    and @end() - @start() >= briefest
    and is_played(evening.landings[Int(@quick)], evening.landings[Int(@slow)], @meter, @bar_lines)
}

// The same dishes play the same meter for the whole of the other's length. When they're in step,
// either may be called the quicker.
pub spec fn Rhythm.covers(self, other: Rhythm) -> Bool {
  is_same_pair = @quick == other.quick and @slow == other.slow
  is_swapped = @meter == :unison and @quick == other.slow and @slow == other.quick
  (is_same_pair or is_swapped)
    and @meter == other.meter
    and @start() <= other.start()
    and other.end() <= @end()
}

pub spec fn Rhythm.begins_as(self, other: Rhythm) -> Bool {
  @quick == other.quick
    and @slow == other.slow
    and @meter == other.meter
    and @start() == other.start()
}

spec fn spans(stretches: [List<Int>], from: Int, to: Int) -> Bool {
  any lines in stretches {
    lines.size > 0 and lines[0] <= from and to <= lines[lines.size - 1]
  }
}

pub fn find_all(evening: Evening) -> List<Rhythm> {
  claim never panics
  claim terminates

  // Every marked rhythm really occurs in the drips.
  claim every rhythm in result { rhythm.occurs_in(evening) }

  // Every rhythm that occurs is marked, from its first bar to its last.
  claim every rhythm: Rhythm {
    if rhythm.occurs_in(evening) {
      any marked in result { marked.covers(rhythm) }
    }
  }

  // The marks begin just where no bar leads up to a rhythm.
  claim every rhythm in result { has_its_first_bar(rhythm, evening) }
  claim every rhythm: Rhythm { is_marked_from_its_start(rhythm, evening, result) }

  var found = List<Rhythm>()
  for quicks_done, quick in Dish.all {
    for slows_done, slow in Dish.all {
      invariant every rhythm: Rhythm {
        (one, other) = searched_as(rhythm)
        if Int(one) < quicks_done or (one == quick and Int(other) < slows_done) {
          is_marked(rhythm, evening, found) and is_marked_from_its_start(rhythm, evening, found)
        }
      }

      if quick != slow { found.append(find_between(evening, quick, slow)) }
    }
  }

  found.sort_by(rhythm => rhythm.start())
  found
}

fn find_between(evening: Evening, quick: Dish, slow: Dish) -> List<Rhythm> {
  require quick != slow
  claim never panics
  claim every rhythm in result {
    rhythm.occurs_in(evening) and has_its_first_bar(rhythm, evening)
  }

  claim every rhythm: Rhythm {
    if searched_as(rhythm) == (quick, slow) {
      is_marked(rhythm, evening, result) and is_marked_from_its_start(rhythm, evening, result)
    }
  }

  quick_drips = evening.landings[Int(quick)]
  slow_drips = evening.landings[Int(slow)]
  meetings = find_meetings(quick_drips, slow_drips)
  var found = List<Rhythm>()
  for done, meter in Meter.all {
    invariant every rhythm: Rhythm {
      if searched_as(rhythm) == (quick, slow) and Int(rhythm.meter) < done {
        is_marked(rhythm, evening, found) and is_marked_from_its_start(rhythm, evening, found)
      }
    }

    // Two dishes in step would otherwise be found once each way round.
    if meter == :unison and Int(quick) > Int(slow) { continue }
    stretches = find_stretches(quick_drips, slow_drips, meetings, meter)
    found.append(stretches.map(bar_lines => Rhythm { quick, slow, meter, bar_lines }))
  }

  found
}

// The bar lines of each stretch in one meter that's long enough to mark.
fn find_stretches(
  quick: [Int],
  slow: [Int],
  meetings: [(Size, Size)],
  meter: Meter,
) -> List<List<Int>> {
  proved require are_drips(quick) and are_drips(slow) and are_the_meetings(meetings, quick, slow)
  claim never panics
  claim every bar_lines in result {
    is_long(bar_lines) and is_played(quick, slow, meter, bar_lines)
  }

  claim every lines: List<Int> {
    if is_long(lines) and is_played(quick, slow, meter, lines) {
      spans(result, lines[0], lines[lines.size - 1])
    }
  } by {
    none_is_missed(meetings, result, quick, slow, meter, lines)
  }

  claim every bar_lines in result {
    bar_lines.size > 0 and no_bar_leads_to(bar_lines[0], quick, slow, meter)
  }

  claim every lines: List<Int> {
    if is_long(lines) and is_played(quick, slow, meter, lines) {
      if no_bar_leads_to(lines[0], quick, slow, meter) { one_starts_at(lines[0], result) }
    }
  }

  var found = List<List<Int>>()
  for done, (at_quick, at_slow) in meetings {
    // `none_is_missed` goes on from this to cover the meetings that were skipped.
    invariant are_searched(meetings[..done], found, quick, slow, meter)

    // A stretch is followed once, from the meeting that no bar leads up to.
    if ends_a_bar(quick, slow, meter, at_quick, at_slow) { continue }
    bar_lines = follow(quick, slow, meter, at_quick, at_slow)
    if bar_lines.size > fewest_bars and bar_lines[bar_lines.size - 1] - bar_lines[0] >= briefest {
      found.push(bar_lines)
    }
  }

  found
}

fn ends_a_bar(quick: [Int], slow: [Int], meter: Meter, at_quick: Size, at_slow: Size) -> Bool {
  proved require are_drips(quick) and are_drips(slow) and meet(quick, slow, at_quick, at_slow)
  claim never panics
  claim result == is_bar(quick, slow, meter, at_quick - meter.quick, at_slow - meter.slow)

  at_quick >= meter.quick
    and at_slow >= meter.slow
    and quick[at_quick - meter.quick] == slow[at_slow - meter.slow]
    and begins_a_bar(quick, slow, meter, at_quick - meter.quick, at_slow - meter.slow)
}

fn begins_a_bar(quick: [Int], slow: [Int], meter: Meter, at_quick: Size, at_slow: Size) -> Bool {
  proved require are_drips(quick) and are_drips(slow) and meet(quick, slow, at_quick, at_slow)
  claim never panics
  claim result == is_bar(quick, slow, meter, at_quick, at_slow)

  is_even(quick, at_quick, meter.quick)
    and is_even(slow, at_slow, meter.slow)
    and quick[at_quick + meter.quick] == slow[at_slow + meter.slow]
}

// The positions in two lists of drips at which they land together.
fn find_meetings(one: [Int], other: [Int]) -> List<(Size, Size)> {
  proved require is_in_order(one) and is_in_order(other)
  claim are_the_meetings(result, one, other)

  var meetings = List<(Size, Size)>(), at_other = 0
  for at_one, time in one {
    invariant at_other == 0 or (at_one > 0 and other[at_other - 1] < one[at_one - 1])

    while at_other < other.size and other[at_other] < time { at_other += 1 }

    if at_other < other.size and other[at_other] == time { meetings.push((at_one, at_other)) }
  }

  meetings
}

// The bar lines from a meeting on, for as long as both dishes keep to the meter.
fn follow(
  quick: [Int],
  slow: [Int],
  meter: Meter,
  first_quick: Size,
  first_slow: Size,
) -> List<Int> {
  require first_quick < quick.size
    and first_slow < slow.size
    and quick[first_quick] == slow[first_slow]
  proved require are_drips(quick) and are_drips(slow)
  spec run = run_from(quick, slow, meter, first_quick, first_slow)
  claim never panics
  claim terminates
  claim is_played(quick, slow, meter, result)
  claim result.size == run.bars + 1
    and result[0] == quick[first_quick]
    and result[run.bars] == run.end

  var at_quick = first_quick, at_slow = first_slow
  var bar_lines: List<Int> = [quick[at_quick]]
  while begins_a_bar(quick, slow, meter, at_quick, at_slow) {
    invariant bar_lines.last() == quick[at_quick] and quick[at_quick] == slow[at_slow]

    invariant meet(quick, slow, at_quick, at_slow) and bar_lines[0] == quick[first_quick]
    invariant run_from(quick, slow, meter, at_quick, at_slow)
      == Run { bars: run.bars + 1 - bar_lines.size, end: run.end }
    decreases quick.size - at_quick

    // Each bar so far has passed the loop's test.
    invariant is_played(quick, slow, meter, bar_lines)

    at_quick += meter.quick
    at_slow += meter.slow
    bar_lines.push(quick[at_quick])
  }

  bar_lines
}

fn is_even(drips: [Int], first: Size, beats: Beats) -> Bool {
  proved require are_drips(drips)
  claim never panics
  claim result == keeps_time(drips, first, beats)
  claim if result {
    first + beats < drips.size and fills_bar(drips, beats, drips[first], drips[first + beats])
  }

  if first + beats >= drips.size { return false }
  bar = drips[first + beats] - drips[first]
  for at in first..first + beats {
    if ((drips[at + 1] - drips[at]) * beats - bar).abs() * 8 > bar { return false }
  }

  true
}
