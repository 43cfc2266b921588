import ./plans { Move, feeding_the_ladle, plan_of }

expect write(Link { time: 7_400_000, span: 60_000, plan: feeding_the_ladle() })
  == "7400000-60000-7380000.123478145443"

expect parse("9000-2000-dish.ladle-pick.teapot.plate.1863") == Link {
  time: 9_000,
  span: 2_000,
  plan: Plan(),
  chosen: :ladle,
  pick: RhythmId { quick: :teapot, slow: :plate, start: 1_863 },
}

test "a link reads back as it was written" (
  time: Time,
  span: Time,
  moves: List<Move>,
  chosen: Dish,
  picked: (Dish, Dish, Time)?,
) {
  pick = picked.map(((quick, slow, start)) => RhythmId { quick, slow, start })
  link = Link { time, span, plan: plan_of(moves), chosen, pick }
  expect parse(write(link)) == link
}

test "a link that's cut short or impossible is refused" {
  expect parse("") is none and parse("7400000") is none and parse("0-2000-5.12347814544") is none
  expect parse("18000001-2000") is none          // That's after midnight.
  expect parse("0-2000-5.113478145443") is none  // Two dishes share a peg.
  expect parse("0-2000-5.123479145443") is none  // There's no such peg.
  expect parse("0-2000-5.123478145447") is none  // There's no such tilt.
  expect parse("0-2000-dish.lad") is none and parse("0-2000-pick.teapot.plate") is none
}
