import test_tabs { BrowserTab, css, wait }
import ../rules/plans { picked_link, unchanged_link }
import ../visits/opening { open_link, open_on_phone }
import ../visits/pointing {
  WindowPoint, bring_to, corner_of, middle_of, pinch, scrolled, swipe_through,
}
import ../visits/reading { clock_of, span_if_still_picked }

with test_tabs

// Something of every kind that a finger can land on, apart from a dish or a list that scrolls.
const landing_places = [
  "#sun",
  ".tilt[aria-label$=left]",
  ".play",
  ".zoom input",
  "#timeline",
  ".name.pen-mug",
  ":nth-child(1 of .doodle)",
  "input.evening",
]

test "a swipe up or down from anything but a dish scrolls the page, and does nothing else" {
  set_time_limit(240s)

  // A thumb may set off sideways, and seldom goes straight.
  (hook, across, down) = each((0.0, 0.0, -70.0), (0.0, -50.0, 70.0), (11.0, 11.0, -70.0))
  tab = open_on_phone(picked_link, width: 844, height: 340)
  wait(1s)
  before = tab.screen()
  for selector in landing_places {
    bring_to(tab, css(selector), 90.0)
    (start, top) = (middle_of(tab, css(selector)), scrolled(tab))
    swipe_through(tab, [start, start.plus(hook, 0.0), start.plus(across, down)])
    expect (top - scrolled(tab)) / down > 0.3 and tab.screen() == before
  }
}

// A doodle, a dish's name, the margin above the names, the ribbons and the ruler.
fn places_on_the_timeline(tab: BrowserTab) -> List<WindowPoint> {
  corner = corner_of(tab, css("#timeline"))
  [
    middle_of(tab, "9:29, An eclipse"),
    middle_of(tab, "Choose the mug"),
    corner.plus(8.0, 8.0),
    corner.plus(150.0, 110.0),
    corner.plus(270.0, 215.0),
  ]
}

test "two fingers anywhere on the timeline zoom it by just their pinch, and do nothing else" {
  set_time_limit(240s)
  tab = open_on_phone(picked_link)
  places = places_on_the_timeline(tab)
  first = places[each(0..5)]
  for second in places.filter(place => place != first) {
    pinch(tab, first, second, -0.25)
    expect span_if_still_picked(tab) is some(span) and (span - 7_200_000).abs() < 100_000
    expect scrolled(tab) == 0.0
    tab.visit("/#{picked_link}")
  }
}

test "a pinch may carry its doodle out of view and end off the timeline, and time still goes on" {
  set_time_limit(120s)
  tab = open_on_phone(picked_link)
  doodle = middle_of(tab, "9:29, An eclipse")
  pinch(tab, doodle, doodle.plus(0.0, 60.0), 2.0)
  expect span_if_still_picked(tab) is some(span) and (span - 720_000).abs() < 10_000
  expect tab.count(css(".doodle")) == 0
  tab.click("Play")
  wait(1.5s)
  expect clock_of(tab) == "9:15:01"
}

test "the right mouse button neither scrubs nor chooses a dish" {
  set_time_limit(120s)
  tab = open_link(unchanged_link)
  tab.right_click(css(each("#timeline", "#grip-mug")))
  wait(1s)
  expect tab.address() == "/#{unchanged_link}"
}
