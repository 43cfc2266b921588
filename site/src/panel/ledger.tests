import test_tabs { css }
import ../visits/opening { open_at, open_link, scrub }

with test_tabs

// By three seconds the colander has landed three drops, at 1,248, 2,085 and 2,933 ms. The saucer
// and the plate have each landed one in the tray, and the teapot one in the mug.
test "the ledger says where every drop is" {
  tab = open_at(3)
  tab.click("every drop")
  expect tab.texts(css(".ledger tbody tr")) == [
    "Colander 0.8 s 9,897",
    "Saucer 1.7 s 7,299",
    "Teapot 1.5 s 4,099",
    "Mug 5.9 s 1,401",
    "Plate 1.5 s 9,199",
    "Ladle 11.1 s 1,400",
    "In the tray 5",
    "Evaporated 0",
    "All told 33,300",
  ]

  scrub(tab, 3_600)
  expect tab.texts(css(".ledger tbody tr"))[7..] == ["Evaporated 960", "All told 33,300"]
  scrub(tab, 18_000)
  expect tab.texts(css(".ledger tbody tr")).has("Teapot dry 0")
  expect tab.texts(css(".ledger tbody tr")).has("Ladle just damp 302")
}

// The ladle stands on the top shelf, next to the mug's peg. Its pour lands at 263,932 ms, and so
// does one of the plate's drops.
test "a level ladle pours into the tray, and not into the dish beneath it" {
  (time, drops) = each((263_931, ["1,517", "1,602", "536"]), (263_932, ["1,517", "500", "1,639"]))
  tab = open_link("{time}-20000-0.123478145463-260015.123475145463")
  tab.click("every drop")
  rows =
    ["Mug", "Ladle", "In the tray"].flat_map(place => tab.texts(css(".ledger tr", showing: place)))
  expect rows.filter_map(row => row.cut_last(' ').1) == drops
}
