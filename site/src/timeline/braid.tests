import ../rules/dish { Dish }

fn in_step(quick: Dish, slow: Dish, start: Int) -> Rhythm {
  Rhythm { quick, slow, meter: :unison, bar_lines: List.filled_by(10, bar => start + bar) }
}

test "braids that overlap in time take different gaps" {
  rhythms = [
    in_step(:saucer, :teapot, 0), in_step(:colander, :mug, 5), in_step(:colander, :mug, 20),
  ]
  expect lay_out(rhythms).map(braid => braid.y()) == [94.0, 66.0, 94.0]
}

test "a sixth braid halves one gap, and leaves the others their size" {
  rhythms = [0, 1, 2, 3, 4, 5, 20].map(start => in_step(:teapot, :mug, start))
  expect lay_out(rhythms).map(braid => (braid.y(), braid.rows))
    == [(115.0, 2), (94.0, 1), (150.0, 1), (66.0, 1), (178.0, 1), (129.0, 2), (122.0, 1)]
}

type Pause = Int where 0 <= it <= 4

test "braids that play together stay apart, and are finer only for each five at once" (
  pauses: List<Pause>,
  dishes: [Dish; 3],
) {
  rhythms = List.filled_by(
    pauses.size,
    at => in_step(dishes[at % 3], :mug, pauses[..=at].sum(pause => Int(pause))),
  )
  most = rhythms.map(one => rhythms.count(other => other.is_playing_at(one.start()))).max() else 0
  braids = lay_out(rhythms)
  for at, braid in braids {
    expect braid.rows <= most.ceil_div(5)
    for other in braids[..at].filter(it => it.rhythm.is_playing_at(braid.rhythm.start())) {
      expect (braid.y() - other.y()).abs() > 13.99 * (braid.scale() + other.scale())
    }
  }
}
