import test_tabs { wait }
import ../visits { card_of, clock_of, open_at, open_link, pick_row, scrub }

with test_tabs

test "the card keeps the rhythm that was picked, though a newer one begins" {
  tab = open_at(7_200)
  pick_row(tab, "7:00 Teapot and plate")
  wait(8.5s)
  expect clock_of(tab) == "7:00:10"
  expect card_of(tab) == ["Teapot and plate", "in step, until 7:09"]
}

test "a pick lasts through a scrub inside its rhythm, and scrubbing back doesn't restore it" {
  tab = open_at(0)
  pick_row(tab, "9:12 Saucer and teapot")
  tab.click("Pause")
  scrub(tab, 8_100)
  expect card_of(tab) == ["Saucer and teapot", "two against one, until 9:16"]
  scrub(tab, 8_220)
  scrub(tab, 8_100)
  expect card_of(tab) == ["Plate and teapot", "five against two, until 9:17"]
  expect card_of(open_link("8100000-60000")) == card_of(tab)
}
