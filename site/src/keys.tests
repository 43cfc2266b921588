import test_tabs { BoundingBox, BrowserTab, css, open_tab, role, wait }
import ./rules/plans { unchanged_link }
import ./visits/opening { open_at, open_link }
import ./visits/reading { card_of, clock_of }

with test_tabs

test "the keys move the moment, zoom, and play" {
  tab = open_tab("/#7200000-18000000")
  tab.press("right")
  expect clock_of(tab) == "9:03:00"
  tab.press("i")
  tab.press("left")
  expect clock_of(tab) == "9:01:30"
  tab.press("n")
  expect clock_of(tab).starts_with("9:02:") and tab.is_visible("Pause")
  tab.press("space")
  expect tab.is_visible("Play")
}

// Six rhythms begin at the eclipse at 9:11:08.
test "N stops at just one of the rhythms that begin together" {
  tab = open_link("7800000-1800000-4195000.137428125423")
  tab.press("n")
  expect clock_of(tab) == "9:11:04"
    and tab.texts(css(".now h2, .countdown")) == ["An eclipse", "in 4…"]
  wait(500ms)
  tab.press("n")
  expect clock_of(tab) == "9:11:08"
  wait(500ms)
  expect tab.address().contains("-pick.colander.saucer.")
  tab.press("n")
  expect clock_of(tab).starts_with("9:12") and card_of(tab)[0] == "Saucer and ladle"
}

test "a button keeps Space, and the tabs keep the arrows" {
  tab = open_at(7_200)
  tab.press_in("Play", "space")
  expect tab.is_visible("Pause")
  tab.press_in(role(:tab, "tonight"), "right")
  expect tab.is_visible("All told") and clock_of(tab) == "9:00:00"
}

test "the help opens and closes" {
  tab = open_at(0)
  tab.click("How it works")
  expect tab.count(role(:dialog)) == 1
  tab.click("Back to the dishes")
  expect tab.count(role(:dialog)) == 0
}

test "Space on a dish's name chooses it, and the page stays paused" {
  tab = open_link("3600000-18000000")
  tab.press_in("Choose the ladle", "space")
  expect tab.is_visible("Play")
  tab.click("One drop")
  expect tab.is_visible("A drop on the ladle, in slow motion")
}

test "Space on an eclipse's doodle goes to watch it" {
  tab = open_link("3600000-18000000")
  tab.press_in("9:29, An eclipse", "space")
  expect tab.texts(css(".countdown")) == ["in 4…"] and tab.is_visible("Pause")
}

// On a dish's grip, Space still plays or pauses, since a click on the dish leaves the focus there.
test "Space does just what Enter does on every button that's drawn" {
  set_time_limit(120s)
  start = "3600000-18000000-7380000.123478145443"
  (by_enter, by_space) = (open_link(start), open_link(start))
  (drawing, button) = (each("#rack", "#timeline"), "[role=button]:not(.grip)")
  buttons = by_enter.count(css("{drawing} {button}"))
  expect buttons >= 2
  for nth in 1..=buttons {
    target = css("{drawing} :nth-child({nth} of {button})")
    by_enter.press_in(target, "enter")
    by_space.press_in(target, "space")
    wait(300ms)
    expect by_space.screen() == by_enter.screen()
    for tab in [by_enter, by_space] { tab.visit("/#{start}") }
  }
}

test "the hint and the help both mention wishing" {
  tab = open_at(0)
  tab.click("How it works")
  expect tab.has_text(css("header p"), "make a wish") and tab.has_text(role(:dialog), "make a wish")
}

test "the help mentions the erasers" {
  tab = open_at(0)
  tab.click("How it works")
  expect tab.has_text(role(:dialog), "To rub out one change, press the eraser on its row")
}

test "the help says that Enter chooses a dish" {
  tab = open_at(0)
  tab.click("How it works")
  expect tab.has_text(role(:dialog), "With the focus on a dish, Enter chooses it")
}

// The keys that work a select would otherwise play, scrub and listen.
test "a wish can be made by the keyboard, and its fields keep their keys" {
  set_time_limit(120s)
  tab = open_link(unchanged_link)
  tab.press_in(role(:tab, "tonight"), "end")
  for key in ["l", "n", "k"] { tab.press_in("I wish for", key) }
  expect clock_of(tab) == "9:03:10" and tab.attribute("Listen", "aria-pressed") == "false"
  tab.press("tab")
  tab.press("space")
  expect tab.is_visible("At 9:03:10 you wished for an eclipse.") and tab.is_visible("Play")
  tab.press_in("Stop", "space")
  expect not tab.is_visible("Stop") and tab.is_visible("Play")
}

test "the help opens at its top on a phone" {
  tab = open_link("0-18000000")
  tab.resize(360, 640)
  tab.click("How it works")
  expect tab.bounding_box(css(".help h2")).y > 0.0
}

test "coming back from another of the browser's tabs keeps the close-up that a link opened" {
  tab = open_link(unchanged_link)
  tab.click(css("#grip-mug"))
  tab.visit("/#7391000-2000-dish.ladle")
  tab.hide()
  tab.show()

  // A browser then tells the element that had the focus that it has it again.
  tab.fire_event(css("#grip-mug"), "focus")
  wait(1s)
  expect tab.address() == "/#7391000-2000-dish.ladle"
  expect tab.is_visible("A drop on the ladle, in slow motion")
}

fn tab_to(tab: BrowserTab, target: Str) {
  for _ in 0..20 {
    tab.press("tab")
    if tab.is_focused(target) { return }
  }

  panic("Tab never reached it")
}

test "tabbing on to Listen keeps a close-up" {
  set_time_limit(120s)
  tab = open_link("7391000-2000-dish.saucer")
  always(() => tab.has_text(css(".caption"), "saucer"), () => tab_to(tab, "Listen"))
  wait(1s)
  expect tab.address() == "/#7391000-2000-dish.saucer"
}

test "the dish that has the focus is chosen only by Enter or an arrow" {
  set_time_limit(120s)
  (key, changes) = each(("enter", ""), ("right", "-7390000.123478145523"))
  tab = open_link(unchanged_link)
  tab_to(tab, css("#grip-mug"))
  wait(1s)
  expect tab.address() == "/#{unchanged_link}"
  tab.press(key)
  wait(1s)
  expect tab.address() == "/#{unchanged_link}{changes}-dish.mug"
}

// Whether the focus is on screen, and not in a part of the picture that a close-up has cut off.
fn shows_the_focus(tab: BrowserTab, width: Int) -> Bool {
  frame = if tab.count(css("#rack :focus")) > 0 {
    tab.bounding_box(css(".scene"))
  } else {
    BoundingBox { x: 0.0, y: 0.0, width: F64(width), height: 800.0 }
  }

  tab.bounding_box(css(":focus")).overlaps(frame)
}

test "at any zoom, Tab changes nothing on its way down the page, and stops only where it's seen" {
  set_time_limit(240s)
  (width, fragment) = each(
    (1_280, "7391000-18000000-dish.mug"),
    (1_280, "7391000-8000-dish.ladle"),
    (1_280, "7391000-2000-dish.saucer"),
    (390, "7391000-4000-dish.colander"),
    (390, "7391000-2000"),
  )
  tab = open_link(fragment)
  tab.resize(width, 800)
  chosen = css(".name:has(.chosen)")
  before = tab.name_of(chosen)
  while not tab.is_focused(role(:tab, "tonight")) {
    tab.press("tab")
    expect tab.name_of(chosen) == before and shows_the_focus(tab, width)
  }

  wait(1s)
  expect tab.address() == "/#{fragment}"
}

test "in a close-up, Tab still stops at the chosen dish, and passes over one that's out of view" {
  tab = open_link("7391000-2000-dish.saucer")
  tab.press_in("How it works", "tab")
  expect tab.is_focused(css("#grip-saucer"))
  tab.press("tab")
  expect tab.is_focused("Play")
}

test "zooming past the dish that has the focus doesn't choose it, and rings the whole picture" {
  set_time_limit(120s)
  ringed_picture = css(".scene:has([tabindex='-1']:focus-visible)")
  tab = open_link(unchanged_link)
  tab_to(tab, css("#grip-colander"))
  expect tab.count(ringed_picture) == 0
  for _ in 0..14 { tab.press("i") }
  wait(300ms)
  expect tab.address() == "/#7390000-2000" and tab.is_visible("A drop on the plate, in slow motion")
  expect tab.is_focused(css("#grip-colander")) and tab.count(ringed_picture) == 1
}
