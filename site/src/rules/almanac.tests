import ./plans { Move, five_pours, plan_of }

fn check_the_list(plan: Plan) {
  evening = Evening(plan)
  entries = compile(evening, rhythm.find_all(evening))
  for entry in entries {
    expect entries.count(other => other == entry) == 1
    if entry.sight is :last_drip(dish) { expect evening.at(entry.at).swelling(dish) is none }
  }
}

test "no sight is listed twice, and a dish has nodded off by its last drip" {
  check_the_list(each(Plan(), five_pours()))
}

test "under any plan, no sight is listed twice" (moves: [Move; 4]) {
  set_time_limit(120s)
  check_the_list(plan_of(moves))
}

test "a pour is announced from four seconds before it until four seconds after" {
  pour = Entry { at: 10_000, sight: :pour }
  expect [5_999, 6_000, 14_000, 14_001].filter(time => pour.is_on_at(time)) == [6_000, 14_000]
  expect pour.arrival() == 6_000
}

// The bar line at which a rhythm has played eight bars and three minutes.
fn earned_at(rhythm: Rhythm) -> Int {
  rhythm.bar_lines[8..].first_where(line => line - rhythm.start() >= 180_000)
    else panic("a rhythm was marked too soon")
}

test "a change just after a rhythm earns its mark keeps all such marks, and eclipses and pours" (
  move: Move,
  nth: u8,
  does_pour: Bool,
) {
  set_time_limit(120s)
  plan = if does_pour { five_pours() } else { Plan() }
  before = foretell(plan)
  rhythms = before.filter_map(entry => if entry.sight is :rhythm(it) { some(it) } else { none })
  at = earned_at(rhythms[nth % rhythms.size]) + 1
  rack = plan.rack_at(at).moved(move.dish, move.peg).tilted(move.dish, move.tilt)
  after = foretell(plan.changed(at, rack))
  for earned in rhythms.filter(it => earned_at(it) < at) {
    expect after.any(
      it => it.sight is :rhythm(kept) and kept.id() == earned.id() and kept.meter == earned.meter
    )
  }

  expect after.filter(it => it.is_rare() and it.at < at)
    == before.filter(it => it.is_rare() and it.at < at)
}
