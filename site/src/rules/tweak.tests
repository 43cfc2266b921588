import ./plans { Move, plan_of }
import ./clock
import ./words

test "any rack has 69 tweaks, which give just the racks that one tilt or move could" (
  moves: [Move; 6],
) {
  rack = plan_of(moves).rack_at(clock.midnight)
  racks = all_for(rack).map(tweak => tweak.made_to(rack))
  var by_hand = Set<Rack>()
  for dish in Dish.all {
    for tilt in -3..=3 { by_hand.add(rack.tilted(dish, tilt)) }
    for peg in 0..9 { by_hand.add(rack.moved(dish, peg)) }
  }

  by_hand.swap_remove(rack)
  expect racks.size == 69 and by_hand.size == 69 and Set.of(racks) == by_hand
}

test "a swap belongs to its earlier dish" {
  tweaks = all_for(Rack())
  expect tweaks.has(:move(:saucer, 7)) and not tweaks.has(:move(:plate, 2))
}

test "tweaks rank by dish, then tilts before moves, then from left to right" {
  ranked: List<Tweak> = [
    :tilt(:saucer, -3), :tilt(:saucer, 3), :move(:saucer, 0), :move(:saucer, 5), :tilt(:mug, -3),
  ]
  expect ranked.reversed().sorted_by(tweak => tweak.rank()) == ranked
}

test "each kind of tweak is put into words" {
  tweaks: List<Tweak> = [
    :tilt(:plate, 3),
    :tilt(:mug, -1),
    :tilt(:mug, 0),
    :move(:ladle, 0),
    :move(:teapot, 5),
    :move(:saucer, 7),
  ]
  expect tweaks.map(tweak => words.instruction(tweak, Rack())) == [
    "Tilt the plate 3 right",
    "Tilt the mug 1 left",
    "Stand the mug level",
    "Move the ladle to the bottom shelf, peg 1",
    "Move the teapot to the top shelf, peg 3",
    "Swap the saucer and the plate",
  ]
}
