import ../rules/plan { Plan }
import ../rules/plans { feeding_the_ladle }
import ../rules/rack { Rack }

test "only the dishes that are out of a rhythm are hushed, and none is at an eclipse" {
  evening = Evening(Plan())
  rhythms = rhythm.find_all(evening)
  heard = plinks(evening, rhythms, 7_500_000, 7_530_000)
  expect heard.size > 40
  expect heard.all(plink => plink.is_hushed != (plink.dish is :colander | :saucer))
  for at in eclipse.find_all(evening) {
    expect plinks(evening, rhythms, at, at + 1).count(plink => not plink.is_hushed) == 6
  }
}

test "the ladle's pour has a noise of its own" {
  evening = Evening(feeding_the_ladle())
  heard = plinks(evening, [], evening.pours[0] - 60_000, evening.pours[0] + 60_000)
  expect heard.filter(plink => plink.noise == :pour).map(plink => plink.at) == evening.pours
}

// The teapot's first drop lets go of peg 3 at 1,463 ms, and lands on peg 4 at 1,863.
test "a drip is heard from where it fell, and sounds like whatever it lands on" {
  (dish, noise) = each((Dish.teapot, Noise.on_dish), (Dish.mug, Noise.in_tray))
  evening = Evening(Plan().changed(1_600, Rack().moved(dish, 0)))
  expect plinks(evening, [], 1_863, 1_864).filter(plink => plink.dish == :teapot)
    == [Plink { dish: :teapot, at: 1_863, noise, peg: 3, is_hushed: false }]
}
