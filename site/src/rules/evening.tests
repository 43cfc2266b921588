import ./clock { hour, minute }
import ./plans { Move, feeding_the_ladle, plan_of }

// The colander's first drop takes 8,400,000 / 9,900 = 848 ms to swell, and 400 ms to fall.
test "the first drop is on the colander until the millisecond that it lands" {
  evening = Evening(Plan())
  expect evening.landings_between(:colander, 0, 2_000) == [1_248]
  expect (evening.at(1_247).water.on(:colander), evening.at(1_247).water.in_tray) == (9_900, 0)
  expect (evening.at(1_248).water.on(:colander), evening.at(1_248).water.in_tray) == (9_899, 1)
}

test "what's left at midnight is what the listed drips and the drafts leave" {
  evening = Evening(Plan())
  drips = Dish.all.map(dish => evening.landings[Int(dish)].size)
  water = evening.at(midnight).water
  expect water.on(:teapot) == 0
  expect water.on(:mug) == 1_400 + drips[2] - drips[3] - 900
  expect water.on(:ladle) == 1_400 - drips[5] - 300
  expect water.in_tray == drips.sum() - drips[2]
  expect water.evaporated == 4 * 900 + 300 + (4_100 - drips[2])
}

test "a dish that nothing feeds drips less in each hour than in the one before" {
  evening = Evening(Plan())
  for dish in Dish.all.filter(dish => dish != :mug) {
    counts = List.filled_by(5, n => evening.landings_between(dish, n * hour, (n + 1) * hour).size)
    for n in 1..5 { expect counts[n] < counts[n - 1] }
  }
}

test "a ladle that the plate feeds tips about an hour later, and wakes every dish" {
  expect Evening(Plan()).pours.is_empty()

  evening = Evening(feeding_the_ladle())
  [poured] = evening.pours else panic("the ladle should tip once")
  expect 175 * minute < poured < 190 * minute
  expect evening.at(poured - 1).water.on(:ladle) >= 1_600
  expect evening.at(poured).water.on(:ladle) is 500..=501
  for dish in Dish.all {
    before = evening.landings_between(dish, poured - 5 * minute, poured).size
    after = evening.landings_between(dish, poured, poured + 5 * minute).size
    expect dish == :ladle or after * 2 > before * 3
  }
}

test "under any plan, the listed drips are all that land, and each moves its water" (
  moves: [Move; 4],
  from: Time,
) {
  set_time_limit(120s)
  evening = Evening(plan_of(moves))
  for time in from + 1..=min(from + 3_000, midnight) {
    (before, after) = (evening.at(time - 1), evening.at(time))
    var to_tray = 0
    for dish in Dish.all {
      expect after.lands(dish, time) == (evening.landings_between(dish, time - 1, time) == [time])
      fall = after.last_fall(dish) else continue
      if fall.lands_at == time and evening.plan.rack_at(time).beneath(fall.from) is none {
        to_tray += fall.drops
      }
    }

    expect after.water.in_tray == before.water.in_tray + to_tray
  }
}
