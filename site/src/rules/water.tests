test "drops go to the dish below, the tray or the air" {
  var water = Water()
  water.transfer(:plate, Dish.ladle, 200)
  water.transfer(:ladle, none, 1_600)
  water.evaporate(:mug)
  expect water.on_dishes == [9_900, 7_300, 4_100, 1_399, 9_000, 0]
  expect (water.in_tray, water.evaporated) == (1_600, 1)
}

test "nothing evaporates from a dry dish" {
  var water = Water()
  water.transfer(:ladle, none, 1_400)
  water.evaporate(:ladle)
  expect water.evaporated == 0
}
