import ./clock
import ./plan { Plan }

fn coming(wish: Wish, time: Int) -> Text? {
  wish.first_after(almanac.foretell(Plan()), time).map(entry => clock.to_the_minute(entry.at))
}

test "only a sight that begins after the wish's moment counts" {
  eclipse = Wish.eclipse.first_after(almanac.foretell(Plan()), 7_390_000) else panic("none comes")
  expect coming(:eclipse, eclipse.at - 1) == "9:29" and coming(:eclipse, eclipse.at) == "10:07"
  expect coming(:pour, 0) is none
}

// At 9:03:10 these two are going three against two, which they began at 9:02.
test "two dishes may be named either way round, in one meter or in any" {
  (one, other) = each((Dish.colander, Dish.saucer), (Dish.saucer, Dish.colander))
  expect coming(:rhythm(Pairing { one, other }), 7_390_000) == "9:58"
  expect coming(:rhythm(Pairing { one, other, meter: :unison }), 7_390_000) == "11:40"
  expect coming(:rhythm(Pairing { one, other, meter: :three_two }), 7_390_000) is none
  expect coming(:rhythm(Pairing { one, other: :ladle }), 7_390_000) is none
}
