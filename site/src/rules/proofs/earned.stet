part of rhythm

// A change never unmarks a rhythm that had already earned its mark, by playing eight bars and
// three minutes before it. It stays marked from the same first bar.
pub proof fn an_earned_mark_stays(
  before: Evening,
  after: Evening,
  at: Time,
  rack: Rack,
  marked: Rhythm,
  bars: Size,
) {
  require after.plan == before.plan.changed(at, rack) and find_all(before).has(marked)
  require 8 <= bars < marked.bar_lines.size
  require marked.start() + 3 * minute <= marked.bar_lines[bars] < at
  claim any kept in find_all(after) { kept.begins_as(marked) }

  // Those bars are a rhythm by themselves, in both evenings.
  played = Rhythm { ..marked, bar_lines: marked.bar_lines[..=bars] }
  earlier_drips_stay(before, after, at, rack, marked.quick)
  earlier_drips_stay(before, after, at, rack, marked.slow)
  prove played.occurs_in(before) and has_its_first_bar(played, before)
  (quick, slow) = (Int(marked.quick), Int(marked.slow))
  earlier_bars_stay(
    before.landings[quick],
    before.landings[slow],
    after.landings[quick],
    after.landings[slow],
    at,
    played.meter,
    played.bar_lines,
  )
}

// Each of these drips that's before `end` has the same place among the others.
spec fn are_kept(drips: [Int], others: [Int], end: Int) -> Bool {
  every at in 0..drips.size {
    if drips[at] < end { at < others.size and others[at] == drips[at] }
  }
}

spec fn agree_before(end: Int, one: [Int], other: [Int]) -> Bool {
  is_in_order(one)
    and is_in_order(other)
    and are_kept(one, other, end)
    and are_kept(other, one, end)
}

proof fn earlier_drips_stay(before: Evening, after: Evening, at: Time, rack: Rack, dish: Dish) {
  require after.plan == before.plan.changed(at, rack)
  claim agree_before(at, before.landings[Int(dish)], after.landings[Int(dish)])

  (one, other) = (before.landings[Int(dish)], after.landings[Int(dish)])
  prove every time in 0..at { before.has_drip(dish, time) == after.has_drip(dish, time) } by {
    watching.the_past_stays_put(before.plan, at, rack, time)
  }

  the_same_times_line_up(one, other, at, one.size + other.size)
}

proof fn the_same_times_line_up(one: [Int], other: [Int], end: Int, count: Int) {
  require is_in_order(one) and is_in_order(other) and count >= 0
  require every time in one { time >= end or other.has(time) }
  require every time in other { time >= end or one.has(time) }
  decreases count
  claim every at in 0..count {
    if (at < one.size and one[at] < end) or (at < other.size and other[at] < end) {
      at < one.size and at < other.size and one[at] == other[at]
    }
  }

  if count > 0 { the_same_times_line_up(one, other, end, count - 1) }
}

proof fn earlier_bars_stay(
  quick: [Int],
  slow: [Int],
  new_quick: [Int],
  new_slow: [Int],
  end: Int,
  meter: Meter,
  lines: [Int],
) {
  require agree_before(end, quick, new_quick) and agree_before(end, slow, new_slow)
  require lines.size > 0 and lines[lines.size - 1] < end and is_played(quick, slow, meter, lines)
  require no_bar_leads_to(lines[0], quick, slow, meter)
  decreases lines.size
  claim is_played(new_quick, new_slow, meter, lines)
  claim no_bar_leads_to(lines[0], new_quick, new_slow, meter)

  if lines.size > 1 {
    (from, to) = (lines[lines.size - 2], lines[lines.size - 1])
    a_filled_bar_stays(quick, new_quick, end, meter.quick, from, to)
    a_filled_bar_stays(slow, new_slow, end, meter.slow, from, to)
    earlier_bars_stay(quick, slow, new_quick, new_slow, end, meter, lines[..lines.size - 1])
  }
}

proof fn a_filled_bar_stays(
  drips: [Int],
  new_drips: [Int],
  end: Int,
  beats: Beats,
  from: Int,
  to: Int,
) {
  require agree_before(end, drips, new_drips) and to < end and fills_bar(drips, beats, from, to)
  claim from < to and fills_bar(new_drips, beats, from, to)
}
