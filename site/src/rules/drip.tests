test "a dish with half the water takes twice as long over a drop" {
  expect swelling_time(:mug, 3_000, 2, settling_time) == 2_400
  expect swelling_time(:mug, 1_500, 2, settling_time) == 4_800
}

test "an emptier dish is never quicker" (dish: Dish, drops: u16, tilt: Tilt) {
  emptier = swelling_time(dish, Int(drops), tilt, settling_time) else return
  expect swelling_time(dish, Int(drops) + 1, tilt, settling_time) is some(fuller)
    and fuller <= emptier
}

test "a steeper dish is quicker, whichever way it leans" {
  tilts: List<Tilt> = [-3, -1, 0, 1, 3]
  times = tilts.filter_map(tilt => swelling_time(:mug, 7_200, tilt, settling_time))
  expect times == [850, 1_150, 1_300, 1_150, 850]
}

test "a dish stops when it's nearly dry, until the rack is woken" {
  expect swelling_time(:mug, 160, 2, settling_time) == 45_000
  expect swelling_time(:mug, 100, 2, settling_time) is none
  expect swelling_time(:mug, 100, 2, 0) == 28_800
  expect swelling_time(:mug, 0, 2, 0) is none
}

// Drops that each take a second to swell, and are due this long from now.
fn shakes(waits: [Int]) -> Int {
  count_shakes(waits.map(wait => some(Swelling { since: wait - 1_000, due: wait })), 0)
}

test "a drop that lets go brings down those that are nearly ready, and they bring down more" {
  expect shakes([1, 2, 3]) == 0
  expect shakes([0, 31, 60]) == 1
  expect shakes([61, 30, 0]) == 2
  expect shakes([150, 120, 90, 60, 30, 0]) == 6
}
