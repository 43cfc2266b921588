import ../rules/plan { Plan }
import ../rules/plans { Move, plan_of }

test "a ribbon thins as its drips slow, and is a thread while they've stopped" {
  expect width_at(Swelling { since: 0, due: 1_000 }, 500, 0.0) == 17.0
  expect width_at(Swelling { since: 1_000, due: 5_000 }, 2_000, 0.0).is_near(7.93, 0.01)
  expect width_at(Swelling { since: 60_000, due: 90_000 }, 50_000, 0.0) == 1.0
  expect width_at(none, 99_000, 0.0) == 1.0
}

// The colander's first drop lets go at 848 ms.
test "from close up, a ribbon swells until its drop lets go" {
  evening = Evening(Plan())
  expect [0, 424, 848].map(time => width_at(next_drop(evening, :colander, time), time, 1.0))
    == [2.0, 11.5, 2.0]
}

// How wide a ribbon is drawn at a whole second, from close up.
fn drawn_width(evening: Evening, dish: Dish, time: Int) -> F64 {
  path = outline(evening, [], dish, Paper { start: time, span: 2_000, left: 0.0, right: 8.0 })
  2.0 * (lane(dish) - (path.split(' ').list()[1].to_float() else panic("no top edge")))
}

test "under any plan, a ribbon is wide while a drop hangs, and a thread once there are no more" (
  moves: [Move; 4],
) {
  set_time_limit(120s)
  evening = Evening(plan_of(moves))
  upsets = evening.plan.changes.map(change => Int(change.at)) + evening.pours
  for from in upsets + [0, midnight - slowest] {
    for seconds in from / second..=min(from + slowest, midnight) / second by 5 {
      time = seconds * second
      kitchen = evening.at(time)
      for dish in Dish.all {
        if kitchen.swelling(dish) is not none {
          expect drawn_width(evening, dish, time) > thread_width
        } else if evening.landings_between(dish, time, time + slowest + fall_time).is_empty() {
          expect drawn_width(evening, dish, time) == thread_width
        }
      }
    }
  }
}
