import ./clock { minute }
import ./plan { Plan }
import ./plans { Move, plan_of }

expect find_all(Evening(Plan())).map(time => time / minute) == [83, 149, 187]

test "no eclipse is missed" (moves: [Move; 3]) {
  set_time_limit(120s)
  evening = Evening(plan_of(moves))
  var counts = Map<Int, Int>()
  for drips in evening.landings {
    for time in drips { counts.get_or_insert(time, 0) += 1 }
  }

  expect find_all(evening) == counts.keys().filter(time => counts.get(time) == 6)
}
