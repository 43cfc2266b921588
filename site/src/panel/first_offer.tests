import test_tabs { BrowserTab, becomes_true, css, wait }
import ../rules/plans { unchanged_link }
import ../visits/asking { ask_for, finish_search, offers_of, outlook_of }
import ../visits/opening { open_link }
import ../visits/pointing { bring_to }

with test_tabs

test "a search's progress is in view in a short window, and the form fits a phone" {
  set_time_limit(120s)
  (width, height) = each((1_100, 600), (320, 640))
  tab = open_link(unchanged_link)
  tab.resize(width, height)
  ask_for(tab, "a rhythm")
  (button, leaf) = (tab.bounding_box("Stop"), tab.bounding_box(css(".leaf")))
  expect button.y + button.height <= min(leaf.y + leaf.height, F64(height)) + 1.0
  expect not tab.overflows_horizontally(css("html"))
    and not tab.overflows_horizontally(css(".leaf"))
}

const first_offer = css("#offers li:first-child button")

fn wishing_in_a_window(width: Int, height: Int, partner: Str = "ladle") -> BrowserTab {
  tab = open_link(unchanged_link)
  tab.resize(width, height)
  ask_for(tab, "a rhythm", partner: partner)
  tab
}

fn shows_the_first_offer(tab: BrowserTab, height: Int) -> Bool {
  (offer, leaf) = (tab.bounding_box(first_offer), tab.bounding_box(css(".leaf")))
  max(leaf.y, 0.0) <= offer.y and offer.y + offer.height <= min(leaf.y + leaf.height, F64(height))
}

fn await_an_offer(tab: BrowserTab) { expect becomes_true(5s, () => offers_of(tab).size > 0) }

test "when a search ends, its first offer is wholly in view" {
  set_time_limit(300s)
  tab = wishing_in_a_window(1_366, 650)
  tab.click("Listen")
  finish_search(tab)
  expect outlook_of(tab)[2] == "3 offers to bring it:"
  expect offers_of(tab)[0].starts_with("Swap the saucer and the plate")
  expect shows_the_first_offer(tab, 650)
}

test "a stopped search shows its first offer, though the one before was scrolled" {
  set_time_limit(300s)
  (width, height) = each((1_366, 650), (360, 640))
  tab = wishing_in_a_window(width, height)
  await_an_offer(tab)
  tab.scroll_by(css("#progress"), 0.0, -30.0)
  tab.click("Wish")
  await_an_offer(tab)
  expect not shows_the_first_offer(tab, height)
  tab.click("Stop")
  expect shows_the_first_offer(tab, height)
}

test "the end of a search scrolls nothing once the tab or the page is scrolled, or an offer chosen" {
  set_time_limit(300s)
  tab = wishing_in_a_window(1_366, 650)
  await_an_offer(tab)
  match each(0..3) {
    0 => tab.scroll_by(css("#progress"), 0.0, -10.0)
    1 => tab.scroll_by(css("h1"), 0.0, 10.0)
    else => tab.fire_event(first_offer, "click")
  }

  form = tab.bounding_box(css("#wish"))
  tab.fire_event("Stop", "click")
  expect tab.count(css(".verdict")) == 1 and tab.bounding_box(css("#wish")) == form
  expect not shows_the_first_offer(tab, 650)
}

test "a search that ends behind another tab shows its first offer on the first return alone" {
  set_time_limit(300s)
  tab = wishing_in_a_window(1_366, 650)
  tab.click("tonight")
  wait(1s)
  tab.click("a wish")
  expect offers_of(tab).size == 3 and shows_the_first_offer(tab, 650)
  tab.click("tonight")
  tab.click("a wish")
  expect not shows_the_first_offer(tab, 650)
}

// Enter asks again without moving the tab, as the focus is still on "Wish".
test "a second wish shows its first offer, though the first one's offers were scrolled" {
  set_time_limit(600s)
  (partner, distance) = each(("ladle", -60.0), ("mug", 400.0))
  tab = wishing_in_a_window(1_366, 650, partner: partner)
  finish_search(tab)
  tab.scroll_by(css(".leaf"), 0.0, distance)
  expect not shows_the_first_offer(tab, 650)
  tab.press("enter")
  expect tab.is_visible("Stop")
  finish_search(tab)
  expect shows_the_first_offer(tab, 650)
}

type Earlier = scrolled_offers | scrolled_while_searching | scrolled_page

test "whatever was scrolled before asking, and in any window, the first offer comes into view" {
  set_time_limit(600s)
  (width, height, earlier) = each(
    (1_366, 650, Earlier.scrolled_offers),
    (1_366, 650, Earlier.scrolled_while_searching),
    (1_920, 1_080, Earlier.scrolled_offers),
    (360, 640, Earlier.scrolled_offers),
    (360, 640, Earlier.scrolled_page),
  )
  tab = wishing_in_a_window(width, height, partner: "mug")
  expect becomes_true(5s, () => offers_of(tab).size >= 8)
  if earlier != :scrolled_while_searching { tab.fire_event("Stop", "click") }
  if earlier == :scrolled_page {
    bring_to(tab, css("h1"), 0.0)
  } else {
    tab.scroll_by(css(".leaf"), 0.0, 300.0)
  }

  tab.press("enter")
  expect becomes_true(5s, () => offers_of(tab).size >= 6)
  tab.fire_event("Stop", "click")
  expect shows_the_first_offer(tab, height)
}

test "turning a phone during a search doesn't count as scrolling" {
  set_time_limit(300s)
  tab = wishing_in_a_window(360, 640)
  await_an_offer(tab)
  tab.resize(640, 360)
  tab.press("shift")
  tab.fire_event("Stop", "click")
  expect shows_the_first_offer(tab, 360)
}
