import test_tabs { BrowserTab, wait }
import ./rules/plans { picked_link }
import ./visits/opening { open_on_phone }
import ./visits/pointing { WindowPoint, middle_of, press_at, scrolled, swipe_through }
import ./visits/reading { card_of, clock_of }

with test_tabs

fn near_right_end(tab: BrowserTab, slider: Str) -> WindowPoint {
  middle_of(tab, slider).plus(tab.bounding_box(slider).width / 2.0 - 20.0, 0.0)
}

test "a swipe up from a slider scrolls the page, and leaves the slider where it was" {
  set_time_limit(120s)
  slider = each("Time of evening", "Zoom")
  tab = open_on_phone(picked_link)
  (point, before) = (near_right_end(tab, slider), tab.value(slider))
  swipe_through(tab, [point, point.plus(0.0, -100.0)])
  expect scrolled(tab) > 50.0 and tab.address() == "/#{picked_link}" and tab.value(slider) == before
}

test "after a swipe up from a slider, a key moves it on from where it was" {
  set_time_limit(120s)
  tab = open_on_phone(picked_link)
  point = near_right_end(tab, "Time of evening")
  swipe_through(tab, [point, point.plus(0.0, -100.0)])
  expect scrolled(tab) > 50.0
  tab.press_in("Time of evening", "right")
  wait(300ms)
  expect clock_of(tab) == "9:15:01" and card_of(tab)[0] == "Saucer and teapot"
  expect tab.address() == "/#8101000-3600000-pick.saucer.teapot.7946681"
}

test "a tap on a slider sets it, and so does a drag along it" {
  set_time_limit(120s)
  tab = open_on_phone(picked_link)
  point = near_right_end(tab, "Time of evening")
  press_at(tab, point, :finger)
  expect clock_of(tab).starts_with("11:4")
  wait(1s)
  swipe_through(tab, [point.plus(-30.0, 0.0), middle_of(tab, "Time of evening")])
  expect clock_of(tab) == "9:30:00"
  swipe_through(tab, [near_right_end(tab, "Zoom"), middle_of(tab, "Zoom")])
  expect tab.value("Zoom") == "50" and clock_of(tab) == "9:30:00" and scrolled(tab) == 0.0
}
