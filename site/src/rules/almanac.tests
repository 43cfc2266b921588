import ./plan { Plan }
import ./plans { Move, five_pours, plan_of }

fn check_the_list(plan: Plan) {
  evening = Evening(plan)
  entries = compile(evening, rhythm.find_all(evening))
  for entry in entries {
    expect entries.count(other => other == entry) == 1
    if entry.sight is :last_drip(dish) { expect evening.at(entry.at).swelling(dish) is none }
  }
}

test "no sight is listed twice, and a dish has nodded off by its last drip" {
  check_the_list(each(Plan(), five_pours()))
}

test "under any plan, no sight is listed twice" (moves: [Move; 4]) {
  set_time_limit(120s)
  check_the_list(plan_of(moves))
}

test "a pour is announced from four seconds before it until four seconds after" {
  pour = Entry { at: 10_000, sight: :pour }
  expect [5_999, 6_000, 14_000, 14_001].filter(time => pour.is_on_at(time)) == [6_000, 14_000]
  expect pour.arrival() == 6_000
}
