import ./clock
import ./dish { Dish }
import ./rhythm { Meter, Rhythm }

test "tilting the plate 3 right brings a pour at 9:43, gains 15 sights and loses 12" {
  question = Question(:pour, Plan(), 7_390_000)
  offer = question.weigh(:tilt(:plate, 3)) else panic("no offer")
  expect offer.brings.sight == :pour and clock.to_the_minute(offer.brings.at) == "9:43"
  expect (offer.gained.size, offer.lost.size, offer.rubs_out) == (15, 12, 0)
  expect question.coming() is none and question.weigh(:tilt(:plate, 0)) is none
}

test "an eclipse that's only 50 seconds sooner isn't offered" {
  question = Question(:eclipse, Plan(), 7_390_000)
  tilted = Plan().changed(7_390_000, Rack().tilted(:colander, -1))
  sooner = Wish.eclipse.first_after(foretell(tilted), 7_390_000) else panic("no eclipse")
  expect question.coming().map(coming => (coming.at - sooner.at + 500) / 1_000) == 50
  expect question.weigh(:tilt(:colander, -1)) is none
}

fn playing(quick: Dish, slow: Dish, meter: Meter, at: Int, bars: Size) -> Entry {
  bar_lines = List.filled_by(bars + 1, bar => at + 30_000 * bar)
  Entry { at, sight: :rhythm(Rhythm { quick, slow, meter, bar_lines }) }
}

test "a sight is the same one if it begins on the same millisecond, with the same dishes and meter" {
  own = [playing(:mug, :plate, :two_one, 100, 8), Entry { at: 100, sight: :eclipse }]
  same = [playing(:mug, :plate, :two_one, 100, 20), playing(:plate, :mug, :two_one, 100, 8), own[1]]
  uncounted = [Entry { at: 5, sight: :change }, Entry { at: 5, sight: :last_drip(:mug) }]
  others = [
    playing(:mug, :plate, :two_one, 101, 8),
    playing(:mug, :ladle, :two_one, 100, 8),
    playing(:mug, :plate, :three_one, 100, 8),
    Entry { at: 101, sight: :eclipse },
    Entry { at: 100, sight: :pour },
  ]
  expect only_in(same, own).is_empty() and only_in(uncounted, own).is_empty()
  expect only_in(others, own) == others
}
