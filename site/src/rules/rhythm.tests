import ./plan { Plan }
import ./plans { Move, five_pours, plan_of }

test "a rhythm is followed until its dishes miss each other, even by a millisecond" {
  threes = [0, 200, 400, 600, 800, 1_000, 1_200, 1_400, 1_600, 1_800]
  expect follow(threes, [0, 300, 600, 900, 1_200, 1_500, 1_800], :three_two, 0, 0)
    == [0, 600, 1_200, 1_800]
  expect follow(threes, [0, 300, 600, 900, 1_201, 1_500, 1_800], :three_two, 0, 0) == [0, 600]
}

test "a bar that limps isn't a rhythm" {
  expect follow([0, 450, 800], [0, 800], :two_one, 0, 0) == [0, 800]
  expect follow([0, 451, 800], [0, 800], :two_one, 0, 0) == [0]
}

// There's a lone bar from 0 to 30,000, in the middle of which the two land together at 11,000.
test "a rhythm is marked from its first bar, even if that begins inside a stray one" {
  quick = [0, 5_500, 11_000, 17_300, 23_600, 30_000, 35_500]
    + List.filled_by(36, beat => 41_000 + 6_000 * beat)
  slow = [0, 11_000, 20_500, 30_000] + List.filled_by(22, beat => 41_000 + 10_000 * beat)
  expect find_stretches(quick, slow, find_meetings(quick, slow), :five_three)
    == [List.filled_by(9, bar => 11_000 + 30_000 * bar)]
}

test "each meter is named for its beats" {
  numbers = ["one", "two", "three", "four", "five"]
  for meter in Meter.all {
    against = "{numbers[meter.quick - 1]} against {numbers[meter.slow - 1]}"
    expect meter.words == against.replace("one against one", "in step")
  }
}

test "a rhythm plays from its first bar line to its last, and a bar line begins its bar" {
  bar_lines = List.filled_by(9, bar => 100 + 100 * bar)
  rhythm = Rhythm { quick: :mug, slow: :ladle, meter: :unison, bar_lines }
  expect [99, 100, 900, 901].filter(time => rhythm.is_playing_at(time)) == [100, 900]
  expect [199, 200, 900].map(time => rhythm.bar_at(time)) == [(100, 200), (200, 300), (800, 900)]
}

test "colander and saucer go three against two, just after nine" {
  rhythms = find_between(Evening(Plan()), :colander, :saucer).filter(it => it.meter == :three_two)
  expect rhythms.map(it => (it.start() / minute, it.end() / minute)) == [(122, 132)]
}

test "two dishes that fall out of step are marked again when they fall back in" {
  rhythms = find_between(Evening(five_pours()), :saucer, :plate).filter(it => it.meter == :unison)
  expect rhythms.map(it => (it.start() / minute, it.end() / minute)) == [(0, 6), (7, 33)]
}

test "under any plan, each bar has the drips that its meter says, and none is marked twice" (
  moves: [Move; 3],
) {
  set_time_limit(120s)
  evening = Evening(plan_of(moves))
  var seen = Set<(Int, Int, Int)>()
  for rhythm in find_all(evening) {
    for bar in 1..rhythm.bar_lines.size {
      (from, to) = (rhythm.bar_lines[bar - 1], rhythm.bar_lines[bar])
      expect evening.landings_between(rhythm.quick, from, to).size == rhythm.meter.quick
      expect evening.landings_between(rhythm.slow, from, to).size == rhythm.meter.slow
      (one, other) = (Int(rhythm.quick), Int(rhythm.slow))
      expect seen.add((min(one, other), max(one, other), from))
    }
  }
}
