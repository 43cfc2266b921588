import test_tabs { role, wait }
import ./visits { clock_of, open_at }

with test_tabs

test "the keys move the moment, zoom, and play" {
  tab = test_tabs.open_tab("/#7200000-18000000")
  tab.press("right")
  expect clock_of(tab) == "9:03:00"
  tab.press("i")
  tab.press("left")
  expect clock_of(tab) == "9:01:30"
  tab.press("n")
  expect clock_of(tab).starts_with("9:02:") and tab.is_visible("Pause")
  tab.press("space")
  expect tab.is_visible("Play")
}

test "a button keeps Space, and the tabs keep the arrows" {
  tab = open_at(7_200)
  tab.press_in("Play", "space")
  expect tab.is_visible("Pause")
  tab.press_in(role(:tab, "tonight"), "right")
  expect tab.is_visible("All told") and clock_of(tab) == "9:00:00"
}

test "the help opens and closes" {
  tab = open_at(0)
  tab.click("How it works")
  expect tab.count(role(:dialog)) == 1
  tab.click("Back to the dishes")
  expect tab.count(role(:dialog)) == 0
}
