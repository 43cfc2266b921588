import test_tabs { BrowserTab, css, wait }
import ../rules/plans { picked_link, unchanged_link }
import ../visits/opening { open_for, open_on_phone }
import ../visits/pointing { Hand, bring_to, middle_of, pinch, press_at }
import ../visits/reading { span_of }

with test_tabs

// The address, all that the page says, and what has the focus.
fn outcome(tab: BrowserTab) -> List<Text> {
  focus = css(":focus")
  [tab.screen(), if tab.count(focus) == 0 { "" } else { tab.name_of(focus) }]
}

const erasers_and_doodles = [
  ":nth-child(1 of li:has(.eraser)) .eraser",
  ":nth-child(2 of li:has(.eraser)) .eraser",
  ":nth-child(1 of .doodle:has(.corona))",
  ":nth-child(1 of .doodle:has(.bowl))",
  ":nth-child(1 of .doodle:has(.pencil))",
]

// The second press lands on whatever the first has left there, and a little to one side.
test "on any eraser or doodle, a double press ends just where one press does" {
  set_time_limit(240s)
  hand = each(Hand.all)
  (gap, across, down) = each((50ms, -20.0, 0.0), (300ms, 0.0, -29.0), (700ms, 5.0, 25.0))
  (once, twice) = (open_for(hand, ""), open_for(hand, ""))
  for selector in erasers_and_doodles {
    for tab in [once, twice] {
      tab.visit("/#{unchanged_link}-7390000.123478145443-7395000.123678145443")
      tab.set_frame_rate(4)
      bring_to(tab, css(selector), 400.0)
    }

    wait(1s)
    point = middle_of(once, css(selector))
    for tab in [once, twice] { press_at(tab, point, hand) }
    wait(gap)
    press_at(twice, point.plus(across, down), hand)
    wait(300ms)
    expect outcome(twice) == outcome(once)
  }
}

test "a finger that would be the second of a double tap can still be one of a pinch" {
  set_time_limit(120s)
  tab = open_on_phone(picked_link)
  doodle = middle_of(tab, "9:29, An eclipse")
  press_at(tab, doodle, :finger)
  pinch(tab, doodle, doodle.plus(-200.0, 0.0), -0.25)

  // The span is rounded at each move.
  span = span_of(tab) else panic("no span")
  expect (span - 40_000).abs() < 10 and tab.is_visible("in 4…")
}
