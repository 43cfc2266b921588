import test_tabs { BrowserTab, becomes_true, css, open_tab, wait }
import ../rules/plans { unchanged_link }
import ../visits/asking { ask_for, finish_search, offers_of }
import ../visits/opening { open_link, scrub }
import ../visits/pointing { bring_to }
import ../visits/reading { clock_of }

with test_tabs

fn outlook(tab: BrowserTab) -> List<Text> { tab.texts(css(".asked, .coming span, .verdict")) }

test "a pour has six offers, though the evening is scrubbed and played during the search" {
  set_time_limit(240s)
  tab = open_link(unchanged_link)
  ask_for(tab, "a pour")
  wait(50ms)
  scrub(tab, 14_400)
  tab.click("Play")
  tab.click("tonight")
  tab.click("a wish")
  expect clock_of(tab) == "11:00:00" and tab.is_visible("Stop")
  finish_search(tab)
  scrub(tab, 600)
  expect outlook(tab)
    == ["At 9:03:10 you wished for a pour.", "None is coming.", "6 offers to bring it:"]
  expect offers_of(tab) == [
    "Tilt the plate 3 right The ladle tips at 9:43 gains 15 sights, loses 12",
    "Move the ladle to the bottom shelf, peg 1 The ladle tips at 9:52 gains 9 sights, loses 13",
    "Tilt the plate 2 right The ladle tips at 9:53 gains 7 sights, loses 13",
    "Tilt the plate 1 right The ladle tips at 10:06 gains 15 sights, loses 12",
    "Move the ladle to the bottom shelf, peg 4 The ladle tips at 10:06 gains 15 sights, loses 12",
    "Swap the saucer and the plate The ladle tips at 11:02 gains 18 sights, loses 12",
  ]
  expect not tab.is_visible("Stop") and tab.is_disabled("Undo")
}

test "asking pauses the evening, and says when the sight is coming already" {
  set_time_limit(120s)
  tab = open_tab("/")
  ask_for(tab, "an eclipse")
  expect tab.is_visible("Play")
  expect outlook(tab) == ["At 9:03:10 you wished for an eclipse.", "One is coming at 9:29."]
  tab.click("Take me there")
  expect clock_of(tab).starts_with("9:29") and tab.is_visible("in 4…")
}

test "a search shows how far it has got, can be stopped, and can be asked for again" {
  set_time_limit(120s)
  tab = open_link(unchanged_link)
  ask_for(tab, "a pour")
  expect tab.is_visible("Tried 0 of 69")
  wait(25ms)
  expect tab.is_visible("Tried 6 of 69")
  tab.click("Stop")
  wait(1s)
  expect outlook(tab)[2] == "Stopped at 6 of 69 changes, with 0 offers. There may be more."
  for _ in 0..2 {
    tab.click("Wish")
    expect tab.is_visible("Tried 0 of 69")
    wait(15ms)
    expect tab.is_visible("Tried 3 of 69")
  }
}

test "a rhythm needs two different dishes, and the page says plainly when there's no offer" {
  set_time_limit(240s)
  tab = open_link(unchanged_link)
  tab.click("a wish")
  tab.type("I wish for", "a rhythm")
  tab.type("The other dish", "colander")
  expect tab.is_disabled("Wish") and tab.is_visible("A rhythm takes two different dishes.")
  tab.type("The other dish", "ladle")
  tab.click("Wish")
  wait(100ms)
  expect outlook(tab)[0] == "At 9:03:10 you wished for the colander and the ladle, in any meter."
  expect offers_of(tab).size > 0

  // This wish takes the place of one whose trials are still out.
  tab.type("Meter", "in step")
  tab.click("Wish")
  finish_search(tab)
  expect offers_of(tab).is_empty()
    and outlook(tab) == [
      "At 9:03:10 you wished for the colander and the ladle, in step.",
      "None is coming.",
      "No offer: no single change brings it.",
    ]
}

test "a change to the plan clears a search for good, even in the middle" {
  set_time_limit(120s)
  tab = open_link(unchanged_link)
  ask_for(tab, "a pour")
  wait(15ms)
  expect outlook(tab).size == 2
  tab.click("Tilt the plate right")
  tab.click("Undo")
  wait(1s)
  expect outlook(tab).is_empty() and offers_of(tab).is_empty() and not tab.is_visible("Stop")
}

test "a search's progress is in view in a short window, and the form fits a phone" {
  set_time_limit(120s)
  (width, height) = each((1_100, 600), (320, 640))
  tab = open_link(unchanged_link)
  tab.resize(width, height)
  ask_for(tab, "a rhythm")
  (button, leaf) = (tab.bounding_box("Stop"), tab.bounding_box(css(".leaf")))
  expect button.y + button.height <= min(leaf.y + leaf.height, F64(height)) + 1.0
  expect not tab.overflows_horizontally(css("html"))
    and not tab.overflows_horizontally(css(".leaf"))
}

const first_offer = css("#offers li:first-child button")

fn wishing_in_a_window(width: Int, height: Int, partner: Str = "ladle") -> BrowserTab {
  tab = open_link(unchanged_link)
  tab.resize(width, height)
  ask_for(tab, "a rhythm", partner: partner)
  tab
}

fn shows_the_first_offer(tab: BrowserTab, height: Int) -> Bool {
  (offer, leaf) = (tab.bounding_box(first_offer), tab.bounding_box(css(".leaf")))
  max(leaf.y, 0.0) <= offer.y and offer.y + offer.height <= min(leaf.y + leaf.height, F64(height))
}

fn await_an_offer(tab: BrowserTab) { expect becomes_true(5s, () => offers_of(tab).size > 0) }

test "when a search ends, its first offer is wholly in view" {
  set_time_limit(300s)
  tab = wishing_in_a_window(1_366, 650)
  tab.click("Listen")
  finish_search(tab)
  expect outlook(tab)[2] == "3 offers to bring it:"
  expect offers_of(tab)[0].starts_with("Swap the saucer and the plate")
  expect shows_the_first_offer(tab, 650)
}

test "a stopped search shows its first offer, though the one before was scrolled" {
  set_time_limit(300s)
  (width, height) = each((1_366, 650), (360, 640))
  tab = wishing_in_a_window(width, height)
  await_an_offer(tab)
  tab.scroll_by(css("#progress"), 0.0, -30.0)
  tab.click("Wish")
  await_an_offer(tab)
  expect not shows_the_first_offer(tab, height)
  tab.click("Stop")
  expect shows_the_first_offer(tab, height)
}

test "the end of a search scrolls nothing once the tab or the page is scrolled, or an offer chosen" {
  set_time_limit(300s)
  tab = wishing_in_a_window(1_366, 650)
  await_an_offer(tab)
  match each(0..3) {
    0 => tab.scroll_by(css("#progress"), 0.0, -10.0)
    1 => tab.scroll_by(css("h1"), 0.0, 10.0)
    else => tab.fire_event(first_offer, "click")
  }

  form = tab.bounding_box(css("#wish"))
  tab.fire_event("Stop", "click")
  expect tab.count(css(".verdict")) == 1 and tab.bounding_box(css("#wish")) == form
  expect not shows_the_first_offer(tab, 650)
}

test "a search that ends behind another tab shows its first offer on the first return alone" {
  set_time_limit(300s)
  tab = wishing_in_a_window(1_366, 650)
  tab.click("tonight")
  wait(1s)
  tab.click("a wish")
  expect offers_of(tab).size == 3 and shows_the_first_offer(tab, 650)
  tab.click("tonight")
  tab.click("a wish")
  expect not shows_the_first_offer(tab, 650)
}

// Enter asks again without moving the tab, as the focus is still on "Wish".
test "a second wish shows its first offer, though the first one's offers were scrolled" {
  set_time_limit(600s)
  (partner, distance) = each(("ladle", -60.0), ("mug", 400.0))
  tab = wishing_in_a_window(1_366, 650, partner: partner)
  finish_search(tab)
  tab.scroll_by(css(".leaf"), 0.0, distance)
  expect not shows_the_first_offer(tab, 650)
  tab.press("enter")
  expect tab.is_visible("Stop")
  finish_search(tab)
  expect shows_the_first_offer(tab, 650)
}

type Earlier = scrolled_offers | scrolled_while_searching | scrolled_page

test "whatever was scrolled before asking, and in any window, the first offer comes into view" {
  set_time_limit(600s)
  (width, height, earlier) = each(
    (1_366, 650, Earlier.scrolled_offers),
    (1_366, 650, Earlier.scrolled_while_searching),
    (1_920, 1_080, Earlier.scrolled_offers),
    (360, 640, Earlier.scrolled_offers),
    (360, 640, Earlier.scrolled_page),
  )
  tab = wishing_in_a_window(width, height, partner: "mug")
  expect becomes_true(5s, () => offers_of(tab).size >= 8)
  if earlier != :scrolled_while_searching { tab.fire_event("Stop", "click") }
  if earlier == :scrolled_page {
    bring_to(tab, css("h1"), 0.0)
  } else {
    tab.scroll_by(css(".leaf"), 0.0, 300.0)
  }

  tab.press("enter")
  expect becomes_true(5s, () => offers_of(tab).size >= 6)
  tab.fire_event("Stop", "click")
  expect shows_the_first_offer(tab, height)
}

test "turning a phone during a search doesn't count as scrolling" {
  set_time_limit(300s)
  tab = wishing_in_a_window(360, 640)
  await_an_offer(tab)
  tab.resize(640, 360)
  tab.press("shift")
  tab.fire_event("Stop", "click")
  expect shows_the_first_offer(tab, 360)
}
