fn parts(lens: Lens) -> (Int, Int, Int) { (lens.start, lens.time, lens.start + lens.span) }

test "scrubbing moves the timeline only from its ends" {
  lens = centred(50_000, 20_000)
  expect parts(lens.scrubbed_to(41_000)) == (40_000, 41_000, 60_000)
  expect parts(lens.scrubbed_to(65_000)) == (45_000, 65_000, 65_000)
  expect parts(lens.scrubbed_to(-5)) == (0, 0, 20_000)
}

test "playing scrolls the timeline once the moment is past its middle" {
  lens = centred(50_000, 20_000)
  expect parts(lens.scrubbed_to(41_000).played_for(1_000)) == (40_000, 42_000, 60_000)
  expect parts(lens.scrubbed_to(55_000).played_for(1_000)) == (41_000, 56_000, 61_000)
}

test "zooming keeps the moment a quarter of the way along, until an end of the evening stops it" {
  lens = centred(50_000, 20_000).scrubbed_to(45_000)
  expect parts(lens.zoomed_to(1)) == (44_500, 45_000, 46_500)
  expect parts(lens.zoomed_to(400_000)) == (0, 45_000, 400_000)
}

expect closeness(shortest_span) == 1.0 and closeness(12_001) == 0.0
