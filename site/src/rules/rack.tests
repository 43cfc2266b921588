fn catcher(rack: Rack, dish: Dish) -> Dish? { rack.beneath(rack.spot(dish)) }

test "at first only the teapot feeds another dish" {
  expect Dish.all.filter(dish => catcher(Rack(), dish) is not none) == [Dish.teapot]
  expect catcher(Rack(), :teapot) == Dish.mug
}

test "a dish on top feeds the side that it leans to, and drips through the gap when it's level" {
  expect catcher(Rack().tilted(:teapot, -1), :teapot) == Dish.saucer
  expect catcher(Rack().tilted(:teapot, 0), :teapot) is none
  expect catcher(Rack().tilted(:plate, 1), :plate) == Dish.ladle
}

test "a dish that's put on a taken peg changes places, and both keep their tilts" {
  rack = Rack().moved(:colander, 8)
  expect rack.spot(:colander) == Spot { peg: 8, tilt: -2 }
  expect rack.spot(:ladle) == Spot { peg: 1, tilt: 0 }
}

test "moving a dish back undoes the move" (dish: Dish, peg: Peg) {
  expect Rack().moved(dish, peg).moved(dish, Rack().spot(dish).peg) == Rack()
}
