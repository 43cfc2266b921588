import ../rules/almanac { Sight }

// A phone's timeline, on which a millisecond is a pixel.
const phone = Paper { start: 36, span: 300, left: 36.0, right: 336.0 }

test "doodles of different kinds make way for each other, and the rest stay at their times" {
  doodles = [
    Entry { at: 100, sight: :eclipse },
    Entry { at: 104, sight: :pour },
    Entry { at: 200, sight: :change },
    Entry { at: 220, sight: :change },
    Entry { at: 336, sight: :last_drip(:mug) },
    Entry { at: 336, sight: :last_drip(:ladle) },
  ]
  expect place(doodles, phone).map(it => it.x) == [83.0, 121.0, 200.0, 220.0, 301.0, 339.0]
  expect place(doodles, phone).all(it => it.size == 38.0) and place([], phone).is_empty()
}

type Kind = Int where 0 <= it <= 3
type Pixel = Int where 36 <= it <= 336
type Count = Int where 0 <= it <= 30

test "up to 18 doodles have room on a phone, and past that the eclipses are on top" (
  sights: [(Pixel, Kind); 30],
  count: Count,
) {
  kinds = [Sight.eclipse, :pour, :change, :last_drip(:mug)]
  doodles =
    sights[..count].map(((at, kind)) => Entry { at, sight: kinds[kind] }).sorted_by(it => it.at)
  placed = place(doodles, phone)
  expect placed.size == count and doodles.all(doodle => placed.any(it => it.entry == doodle))
  for at, upper in placed {
    expect upper.size >= 19.0 and upper.size / 2.0 - 0.01 < upper.x < 358.01 - upper.size / 2.0
    for lower in placed[..at].filter(it => it.entry.sight != upper.entry.sight) {
      is_clear = (upper.x - lower.x).abs() > (upper.size + lower.size) / 2.0 - 0.01
      expect is_clear or (count > 18 and lower.entry.sight is not :eclipse)
    }
  }
}
