// Whatever a hand does, the page does just what it meant.
import test_tabs { BrowserTab, css, wait }
import ../visits { Hand, bring_to, middle_of, open_link, open_on_phone, press_at }

with test_tabs

// The address, all that the page says, and what has the focus.
fn outcome(tab: BrowserTab) -> List<Text> { [tab.screen(), tab.name_of(css(":focus"))] }

// The second press lands on whatever the first has left there, and a little to one side.
test "on any eraser or doodle, a double press ends just where one press does" {
  set_time_limit(240s)
  hand = each(Hand.all)
  target = each(
    css(":nth-child(1 of li:has(.eraser)) .eraser"),
    css(":nth-child(2 of li:has(.eraser)) .eraser"),
    css(":nth-child(1 of .doodle:has(.corona))"),
    css(":nth-child(1 of .doodle:has(.bowl))"),
    css(":nth-child(1 of .doodle:has(.pencil))"),
  )
  (gap, across, down) = each((50ms, -20.0, 0.0), (300ms, 0.0, -29.0), (700ms, 5.0, 25.0))
  link = "7390000-18000000-7390000.123478145443-7395000.123678145443"
  (once, twice) = if hand == :finger {
    (open_on_phone(link), open_on_phone(link))
  } else {
    (open_link(link), open_link(link))
  }

  for tab in [once, twice] { bring_to(tab, target, 400.0) }
  spot = middle_of(once, target)
  for tab in [once, twice] { press_at(tab, spot, hand) }
  wait(gap)
  press_at(twice, spot.plus(across, down), hand)
  wait(300ms)
  expect outcome(twice) == outcome(once)
}
