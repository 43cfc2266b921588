import test_tabs { css, open_tab, wait }
import ./rules/plans { unchanged_link }
import ./visits/opening { open_at, open_link, pick_row, scrub }
import ./visits/reading { card_of, clock_of, pose_of }

with test_tabs

test "each dish stands on its peg, at its tilt" {
  tab = open_tab("/")
  expect tab.texts(css("h1")) == ["The Dish Rack Almanac"]
  expect pose_of(tab, "colander") == "translate(461 172) rotate(-14.0)"
  expect pose_of(tab, "ladle") == "translate(993 362) rotate(0.0)"
}

test "the example in README.md runs as shown" {
  set_time_limit(120s)
  tab = open_link(unchanged_link)
  expect clock_of(tab) == "9:03:10" and tab.is_visible("Play")
  expect card_of(tab) == ["Colander and saucer", "three against two, until 9:12"]
  pick_row(tab, "9:02")
  wait(1s)
  expect clock_of(tab).starts_with("9:02") and tab.is_visible("Pause")
  tab.visit("/#{unchanged_link}")
  for _ in 0..2 { tab.click("Tilt the plate right") }
  expect tab.name_of(css("#grip-plate")).ends_with("dripping into the ladle")
  pick_row(tab, "10:06 The ladle tips")
  wait(5s)
  expect card_of(tab)[0] == "The ladle tips" and tab.count(css(".stream")) == 1
}

test "the evening passes in real time until it's paused" {
  tab = open_tab("/")
  wait(2.5s)
  tab.click("Pause")
  wait(2s)
  expect clock_of(tab) == "9:03:12"
}

test "hurrying stops at midnight, and Play then starts the evening again" {
  tab = open_at(17_800)
  tab.click("Hurry")
  wait(1s)
  expect clock_of(tab) == "12:00:00"
  tab.click("Play")
  wait(1.5s)
  expect clock_of(tab) == "7:00:01"
}

// The colander lets go at 848 ms. By two seconds the teapot's and the plate's first drops have
// landed, at 1,863 ms, and the saucer's first and the colander's second are in the air.
test "drops swell, fall and splash when the rules say" {
  tab = open_at(0)
  expect tab.count(css(".swelling")) == 6 and tab.count(css(".falling, .splash")) == 0
  scrub(tab, 1)
  expect tab.count(css(".falling")) == 1 and tab.count(css("#drips-colander .falling")) == 1
  scrub(tab, 2)
  expect tab.count(css(".splash")) == 2 and tab.count(css(".falling")) == 2
  expect tab.count(css("#drips-teapot .splash, #drips-plate .splash")) == 2
  expect tab.count(css("#drips-saucer .falling, #drips-colander .falling")) == 2
}

test "dusk passes the window" {
  tab = open_at(0)
  expect tab.attribute(css("#sun"), "transform") == "translate(150 62)"
  expect tab.count(css(".lit, .neighbour")) == 0
  scrub(tab, 3 * 3_600)
  expect tab.attribute(css("#sun"), "transform") == "translate(250 307)"
  expect tab.count(css(".lit")) == 1 and tab.count(css(".neighbour")) == 7
}

test "a dish hums while it's in a rhythm, and sleeps once it has stopped dripping" {
  tab = open_at(7_500)
  expect tab.count(css(".humming, .singing")) == 2
  expect tab.count(css("#face-colander.content, #face-saucer.content")) == 0
  scrub(tab, 14_400)
  expect tab.attribute(css(".asleep"), "id") == "face-teapot"
}

test "the last of the zoom closes in on the chosen dish's drop, at a quarter of the speed" {
  tab = open_at(7_500)
  tab.click("One drop")
  tab.click("Choose the ladle")

  // The ladle's drop hangs at (993, 375.1), which is the middle of this frame.
  expect tab.attribute(css("#rack"), "viewBox") == "900.6 333.1 184.8 84.0"
  tab.click("Play")
  wait(5s)
  expect clock_of(tab) == "9:05:01" and tab.is_visible("A drop on the ladle, in slow motion")
  tab.click("Whole evening")
  expect tab.attribute(css("#rack"), "viewBox") == "0.0 0.0 1100.0 500.0"
}

test "the page fits a phone, and a laptop shows the rack and the timeline together" {
  tab = open_at(7_200)
  tab.resize(360, 740)
  expect not tab.overflows_horizontally(css("html"))
  tab.resize(1_536, 730)
  slider = tab.bounding_box("Time of evening")
  expect slider.y + slider.height <= 730.0
}

test "at any width and zoom, the evening's slider is clear of the ruler, and its ends are labelled" {
  set_time_limit(120s)
  tab = open_at(7_200)
  for width in [1_280, 800, 360] {
    tab.resize(width, 800)
    for zoom in ["0", "70"] {
      tab.type("Zoom", zoom)
      slider = tab.bounding_box("Time of evening")
      expect tab.bounding_boxes(css(".tick text")).all(it => it.y + it.height + 14.0 <= slider.y)
      expect tab.texts(css(".whole-evening time")) == ["7:00", "12:00"]
      ends = tab.bounding_boxes(css(".whole-evening time"))
      expect ends[0].x + ends[0].width < slider.x and slider.x + slider.width < ends[1].x
    }
  }
}

test "pressing things at random breaks nothing" {
  set_time_limit(240s)
  open_at(7_200).run_random_steps(40)
}
