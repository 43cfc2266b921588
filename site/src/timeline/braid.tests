import ../rules/dish { Dish }

fn in_step(quick: Dish, slow: Dish, start: Int) -> Rhythm {
  Rhythm { quick, slow, meter: :unison, bar_lines: List.filled_by(10, bar => start + bar) }
}

test "braids that overlap in time take different gaps" {
  rhythms = [
    in_step(:saucer, :teapot, 0), in_step(:colander, :mug, 5), in_step(:colander, :mug, 20),
  ]
  expect lay_out(rhythms).map(braid => braid.y) == [94.0, 66.0, 94.0]
}
