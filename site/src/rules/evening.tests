import ./clock { hour, minute }
import ./plans { Move, feeding_the_ladle, five_pours, plan_of, pouring_on_the_saucer }

// The colander's first drop takes 8,400,000 / 9,900 = 848 ms to swell, and 400 ms to fall.
test "the first drop is on the colander until the millisecond that it lands" {
  evening = Evening(Plan())
  expect evening.landings_between(:colander, 0, 2_000) == [1_248]
  expect (evening.at(1_247).water.on(:colander), evening.at(1_247).water.in_tray) == (9_900, 0)
  expect (evening.at(1_248).water.on(:colander), evening.at(1_248).water.in_tray) == (9_899, 1)
}

test "what's left at midnight is what the listed drips and the drafts leave" {
  evening = Evening(Plan())
  drips = Dish.all.map(dish => evening.landings[Int(dish)].size)
  water = evening.at(midnight).water
  expect water.on(:teapot) == 0
  expect water.on(:mug) == 1_400 + drips[2] - drips[3] - 900
  expect water.on(:ladle) == 1_400 - drips[5] - 300
  expect water.in_tray == drips.sum() - drips[2]
  expect water.evaporated == 4 * 900 + 300 + (4_100 - drips[2])
}

test "a dish that nothing feeds drips less in each hour than in the one before" {
  evening = Evening(Plan())
  for dish in Dish.all.filter(dish => dish != :mug) {
    counts = List.filled_by(5, n => evening.landings_between(dish, n * hour, (n + 1) * hour).size)
    for n in 1..5 { expect counts[n] < counts[n - 1] }
  }
}

test "a ladle that the plate feeds tips about an hour later, and wakes every dish" {
  expect Evening(Plan()).pours.is_empty()

  evening = Evening(feeding_the_ladle())
  [poured] = evening.pours else panic("the ladle should tip once")
  expect 175 * minute < poured < 190 * minute
  expect evening.at(poured - 1).water.on(:ladle) >= 1_600
  expect evening.at(poured).water.on(:ladle) is 500..=501
  for dish in Dish.all {
    before = evening.landings_between(dish, poured - 5 * minute, poured).size
    after = evening.landings_between(dish, poured, poured + 5 * minute).size
    expect dish == :ladle or after * 2 > before * 3
  }
}

test "a ladle that keeps filling tips again and again, and each pour wakes the rack" {
  evening = Evening(five_pours())
  expect evening.pours.map(clock.to_the_minute) == ["7:05", "7:28", "8:00", "8:47", "10:33"]
  for poured in evening.pours {
    expect evening.at(poured).woken_at == poured
    before = evening.landings_between(:saucer, poured - 2 * minute, poured).size
    after = evening.landings_between(:saucer, poured, poured + 2 * minute).size
    expect after * 2 > before * 3
  }
}

test "a ladle on the top shelf pours into the dish that it leans over" {
  evening = Evening(pouring_on_the_saucer())
  [poured] = evening.pours else panic("the ladle should tip once")
  (before, after) = (evening.at(poured - 1).water, evening.at(poured).water)
  expect before.on(:ladle) >= 1_600 and after.on(:ladle) == 500

  // The saucer, the teapot and the plate each drip into the tray on the same millisecond.
  expect after.on(:saucer) == before.on(:saucer) - 1 + (before.on(:ladle) - 500)
  expect after.in_tray == before.in_tray + 3
}

// Just after the first pour, the colander would drip every 300 ms if nothing held it back.
test "each drop that lets go lands 400 ms later, even while the rack is at its quickest" {
  evening = Evening(five_pours())
  (from, to) = (evening.pours[0], evening.pours[0] + 5_000)
  var landings: Landings = [[]; dish_count]
  for time in from + 1..=to {
    (before, after) = (evening.at(time - 1), evening.at(time))
    for dish in Dish.all {
      if before.swelling(dish) != after.swelling(dish) { landings[Int(dish)].push(time + 400) }
    }
  }

  expect landings[Int(Dish.colander)].size >= 7
  for dish in Dish.all {
    expect evening.landings_between(dish, from + 400, to + 400) == landings[Int(dish)]
  }
}

test "under any plan, the listed drips are all that land, and each moves its water" (
  moves: [Move; 4],
  from: Time,
) {
  set_time_limit(120s)
  evening = Evening(plan_of(moves))
  for time in from + 1..=min(from + 3_000, midnight) {
    (before, after) = (evening.at(time - 1), evening.at(time))
    var to_tray = 0
    for dish in Dish.all {
      expect after.lands(dish, time) == (evening.landings_between(dish, time - 1, time) == [time])
      fall = after.last_fall(dish) else continue
      if fall.lands_at == time and evening.plan.rack_at(time).beneath(fall.from) is none {
        to_tray += fall.drops
      }
    }

    expect after.water.in_tray == before.water.in_tray + to_tray
  }
}
