import ./plans { Move, feeding_the_ladle, plan_of }

expect write(Link { time: 7_400_000, span: 60_000, plan: feeding_the_ladle() })
  == "7400000-60000-7380000.123478145443"

expect parse("9000-2000-dish.ladle-pick.teapot.plate.1863") == Link {
  time: 9_000,
  span: 2_000,
  plan: Plan(),
  chosen: :ladle,
  pick: RhythmId { quick: :teapot, slow: :plate, start: 1_863 },
}

test "a link reads back as it was written" (
  time: Time,
  span: Time,
  moves: List<Move>,
  chosen: Dish,
  picked: (Dish, Dish, Time)?,
) {
  pick = picked.map(((quick, slow, start)) => RhythmId { quick, slow, start })
  link = Link { time, span, plan: plan_of(moves), chosen, pick }
  expect parse(write(link)) == link
}

test "a link that's cut short or impossible is refused" {
  expect parse("") is none and parse("7400000") is none and parse("0-2000-5.12347814544") is none
  expect parse("18000001-2000") is none          // That's after midnight.
  expect parse("0-2000-5.113478145443") is none  // Two dishes share a peg.
  expect parse("0-2000-5.123479145443") is none  // There's no such peg.
  expect parse("0-2000-5.123478145447") is none  // There's no such tilt.
  expect parse("0-2000-dish.lad") is none and parse("0-2000-pick.teapot.plate") is none
}

// The first of these racks is the usual one, so some of the changes change nothing.
test "a link is read just if each change is later than the one before, and then loses none" {
  racks = [Rack(), Rack().tilted(:plate, 1), Rack().tilted(:mug, 2)]
  digits = ["123478145423", "123478145443", "123478145523"]
  changes = List.filled_by(3, _ => (each(0..4), each(0..3)))
  text = "0-2000" + changes.map(((at, rack)) => "-{at}.{digits[rack]}").join("")
  expect (parse(text) is not none) == (changes[0].0 < changes[1].0 < changes[2].0)
  if parse(text) is some(link) {
    for (at, rack) in changes { expect link.plan.rack_at(at) == racks[rack] }
  }
}
