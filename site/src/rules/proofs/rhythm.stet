part of rhythm

// The steps in proving that the search misses no rhythm.

spec fn are_drips(times: [Int]) -> Bool {
  is_in_order(times) and every time in times { 0 <= time <= midnight }
}

spec fn meet(quick: [Int], slow: [Int], at_quick: Int, at_slow: Int) -> Bool {
  0 <= at_quick < quick.size and 0 <= at_slow < slow.size and quick[at_quick] == slow[at_slow]
}

spec fn are_the_meetings(meetings: [(Size, Size)], quick: [Int], slow: [Int]) -> Bool {
  all_meet = every meeting in meetings { meet(quick, slow, meeting.0, meeting.1) }
  all_meet and has_meetings_before(quick.size, meetings, quick, slow)
}

spec fn has_meetings_before(end: Int, meetings: [(Size, Size)], quick: [Int], slow: [Int]) -> Bool {
  every at_quick in 0..end {
    every at_slow in 0..slow.size {
      if meet(quick, slow, at_quick, at_slow) {
        any meeting in meetings { meeting.0 == at_quick and meeting.1 == at_slow }
      }
    }
  }
}

// This is `fills_bar`, for a bar that's given by its first drip's position.
spec fn keeps_time(drips: [Int], first: Int, beats: Beats) -> Bool {
  opaque
  if first < 0 or first + beats >= drips.size { return false }
  (from, to) = (drips[first], drips[first + beats])
  every at in first..first + beats {
    from - to <= 8 * ((drips[at + 1] - drips[at]) * beats - (to - from)) <= to - from
  }
}

proof fn a_filled_bar_keeps_time(drips: [Int], first: Int, beats: Beats, to: Int) {
  require is_in_order(drips)
    and 0 <= first < drips.size
    and fills_bar(drips, beats, drips[first], to)
  claim keeps_time(drips, first, beats)
    and first + beats < drips.size
    and drips[first + beats] == to
}

spec fn is_bar(quick: [Int], slow: [Int], meter: Meter, at_quick: Int, at_slow: Int) -> Bool {
  meet(quick, slow, at_quick, at_slow)
    and meet(quick, slow, at_quick + meter.quick, at_slow + meter.slow)
    and keeps_time(quick, at_quick, meter.quick)
    and keeps_time(slow, at_slow, meter.slow)
}

// How many bars are played from a meeting on, and when the last of them ends.
spec data Run { bars: Int, end: Int }

spec fn run_from(quick: [Int], slow: [Int], meter: Meter, at_quick: Int, at_slow: Int) -> Run {
  require meet(quick, slow, at_quick, at_slow)
  decreases quick.size - at_quick
  claim result.bars >= 0 and (result.end >= quick[at_quick] or not is_in_order(quick))

  if not is_bar(quick, slow, meter, at_quick, at_slow) {
    return Run { bars: 0, end: quick[at_quick] }
  }

  rest = run_from(quick, slow, meter, at_quick + meter.quick, at_slow + meter.slow)
  Run { bars: rest.bars + 1, end: rest.end }
}

// Bars that are played from a meeting on are all part of the run from there.
proof fn the_run_reaches(
  quick: [Int],
  slow: [Int],
  meter: Meter,
  bar_lines: [Int],
  bar: Int,
  at_quick: Int,
  at_slow: Int,
) {
  require is_in_order(quick) and is_in_order(slow) and is_played(quick, slow, meter, bar_lines)
  require 0 <= bar < bar_lines.size
    and meet(quick, slow, at_quick, at_slow)
    and quick[at_quick] == bar_lines[bar]
  decreases bar_lines.size - bar

  spec run = run_from(quick, slow, meter, at_quick, at_slow)
  claim bar + run.bars >= bar_lines.size - 1 and run.end >= bar_lines[bar_lines.size - 1]

  if bar + 1 < bar_lines.size {
    // Both dishes keep time for one more bar, so the run goes on from the next bar line.
    a_filled_bar_keeps_time(quick, at_quick, meter.quick, bar_lines[bar + 1])
    a_filled_bar_keeps_time(slow, at_slow, meter.slow, bar_lines[bar + 1])
    the_run_reaches(
      quick,
      slow,
      meter,
      bar_lines,
      bar + 1,
      at_quick + meter.quick,
      at_slow + meter.slow,
    )
  }
}

// If the run from this meeting is long enough to mark, one of the stretches spans it.
spec fn spans_the_run(
  stretches: [List<Int>],
  quick: [Int],
  slow: [Int],
  meter: Meter,
  at_quick: Int,
  at_slow: Int,
) -> Bool {
  if not meet(quick, slow, at_quick, at_slow) { return true }
  run = run_from(quick, slow, meter, at_quick, at_slow)
  run.bars < fewest_bars
    or run.end - quick[at_quick] < briefest
    or spans(stretches, quick[at_quick], run.end)
}

// If the run from this meeting is long enough to mark, one of the stretches starts with it.
spec fn starts_the_run(
  stretches: [List<Int>],
  quick: [Int],
  slow: [Int],
  meter: Meter,
  at_quick: Int,
  at_slow: Int,
) -> Bool {
  if not meet(quick, slow, at_quick, at_slow) { return true }
  run = run_from(quick, slow, meter, at_quick, at_slow)
  run.bars < fewest_bars
    or run.end - quick[at_quick] < briefest
    or one_starts_at(quick[at_quick], stretches)
}

spec fn one_starts_at(time: Int, stretches: [List<Int>]) -> Bool {
  any lines in stretches { lines.size > 0 and lines[0] == time }
}

spec fn no_bar_leads_to(time: Int, quick: [Int], slow: [Int], meter: Meter) -> Bool {
  every at_quick in 0..quick.size {
    every at_slow in 0..slow.size {
      if quick[at_quick] == time and slow[at_slow] == time {
        not is_bar(quick, slow, meter, at_quick - meter.quick, at_slow - meter.slow)
      }
    }
  }
}

// Each of these meetings has been followed, unless a bar leads up to it.
spec fn are_searched(
  meetings: [(Size, Size)],
  stretches: [List<Int>],
  quick: [Int],
  slow: [Int],
  meter: Meter,
) -> Bool {
  every meeting in meetings {
    is_bar(quick, slow, meter, meeting.0 - meter.quick, meeting.1 - meter.slow)
      or (spans_the_run(stretches, quick, slow, meter, meeting.0, meeting.1)
        and starts_the_run(stretches, quick, slow, meter, meeting.0, meeting.1))
  }
}

// A meeting that was skipped is part of the longer run from the bar before it.
proof fn skipping_loses_nothing(
  meetings: [(Size, Size)],
  stretches: [List<Int>],
  quick: [Int],
  slow: [Int],
  meter: Meter,
  at_quick: Int,
  at_slow: Int,
) {
  require is_in_order(quick) and are_the_meetings(meetings, quick, slow)
  require are_searched(meetings, stretches, quick, slow, meter)
    and meet(quick, slow, at_quick, at_slow)
  decreases at_quick
  claim spans_the_run(stretches, quick, slow, meter, at_quick, at_slow)

  (back_quick, back_slow) = (at_quick - meter.quick, at_slow - meter.slow)
  if is_bar(quick, slow, meter, back_quick, back_slow) {
    skipping_loses_nothing(meetings, stretches, quick, slow, meter, back_quick, back_slow)
  }
}

proof fn none_is_missed(
  meetings: [(Size, Size)],
  stretches: [List<Int>],
  quick: [Int],
  slow: [Int],
  meter: Meter,
  bar_lines: [Int],
) {
  require is_in_order(quick) and is_in_order(slow) and are_the_meetings(meetings, quick, slow)
  require are_searched(meetings, stretches, quick, slow, meter)
  require is_long(bar_lines) and is_played(quick, slow, meter, bar_lines)
  claim spans(stretches, bar_lines[0], bar_lines[bar_lines.size - 1])
  claim if no_bar_leads_to(bar_lines[0], quick, slow, meter) {
    one_starts_at(bar_lines[0], stretches)
  }

  if quick.find(bar_lines[0]) is some(at_quick) and slow.find(bar_lines[0]) is some(at_slow) {
    the_run_reaches(quick, slow, meter, bar_lines, 0, at_quick, at_slow)
    skipping_loses_nothing(meetings, stretches, quick, slow, meter, at_quick, at_slow)
  }
}

// Which way round the search takes a rhythm's two dishes.
spec fn searched_as(rhythm: Rhythm) -> (Dish, Dish) {
  is_swapped = rhythm.meter == :unison and Int(rhythm.quick) > Int(rhythm.slow)
  if is_swapped { (rhythm.slow, rhythm.quick) } else { (rhythm.quick, rhythm.slow) }
}

// One of `found` covers this rhythm, if it occurs at all.
spec fn is_marked(rhythm: Rhythm, evening: Evening, found: [Rhythm]) -> Bool {
  not rhythm.occurs_in(evening) or any marked in found { marked.covers(rhythm) }
}

// No bar leads up to this rhythm, and its dishes are the way round that the search takes them.
spec fn has_its_first_bar(rhythm: Rhythm, evening: Evening) -> Bool {
  (quick, slow) = (evening.landings[Int(rhythm.quick)], evening.landings[Int(rhythm.slow)])
  searched_as(rhythm) == (rhythm.quick, rhythm.slow)
    and no_bar_leads_to(rhythm.start(), quick, slow, rhythm.meter)
}

spec fn is_marked_from_its_start(rhythm: Rhythm, evening: Evening, found: [Rhythm]) -> Bool {
  if rhythm.occurs_in(evening) and has_its_first_bar(rhythm, evening) {
    any marked in found { marked.begins_as(rhythm) }
  }
}
