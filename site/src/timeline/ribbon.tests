test "a ribbon thins as its drips slow, and is a thread while they've stopped" {
  drips = [1_400, 5_400, 90_400, 91_400]
  expect width_at(drips, 500, 0.0) == 17.0
  expect width_at(drips, 2_000, 0.0).is_near(7.93, 0.01)
  expect width_at(drips, 50_000, 0.0) == 1.0 and width_at(drips, 99_000, 0.0) == 1.0
}

test "from close up, a ribbon swells until its drop lets go" {
  expect [0, 500, 1_000].map(time => width_at([1_400, 2_400], time, 1.0)) == [2.0, 11.5, 2.0]
}
