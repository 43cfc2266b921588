import test_tabs { BrowserTab, css, role, wait }
import ./rules/plans { unchanged_link }
import ./visits/asking { ask_for, finish_search, offers_of, preview_offer, wish_at }
import ./visits/opening { open_link, pick_row, scrub }
import ./visits/reading { card_of, changes_in, clock_of, pose_of, snapshot_of }

with test_tabs

const banner = css("#preview")

// This is the first offer of an eclipse that the search finds.
const early_offer = "Tilt the teapot 1 right"

fn previewing(fragment: Str) -> BrowserTab {
  tab = open_link(fragment)
  ask_for(tab, "an eclipse")
  preview_offer(tab, early_offer)
  tab.click("Stop")
  tab
}

test "a rhythm's offer is previewed from its start, and keeping it leaves the clock and the card" {
  set_time_limit(300s)
  tab = open_link(unchanged_link)
  ask_for(tab, "a rhythm", meter: "three against two")
  preview_offer(
    tab,
    "Move the teapot to the bottom shelf, peg 4 Teapot and colander at 11:36, three against two gains 20 sights, loses 12",
  )
  card: List<Text> = ["Teapot and colander", "three against two, until 11:40"]
  expect card_of(tab) == card and clock_of(tab).starts_with("11:36")
  tab.click("Pause")
  scrub(tab, 16_680)
  previewed = snapshot_of(tab)
  tab.click("Keep it")
  expect clock_of(tab) == "11:38:00" and card_of(tab) == card and snapshot_of(tab) == previewed
  expect changes_in(tab.address()) == ["7390000.126478145423"]
  expect tab.address().contains("-pick.teapot.colander.") and tab.count(banner) == 0
  tab.click("a wish")
  wait(1s)
  expect tab.count(css("#offers, .asked")) == 0

  expect snapshot_of(open_link("16680000-60000-7390000.126478145423")) == previewed

  tab.click("Undo")
  expect changes_in(tab.address()).is_empty() and tab.is_disabled("Undo")
}

test "keeping an offer rubs out the later change, and one Undo brings that back" {
  set_time_limit(300s)
  tab = wish_at("3600000-18000000-7390000.123478145443", "a pour")
  expect tab.is_visible("One is coming at 10:06.") and offers_of(tab).size == 8
  expect offers_of(tab).all(offer => offer.ends_with(", rubs out 1 later change"))
  preview_offer(tab, "Move the ladle to the bottom shelf, peg 1 The ladle tips at 8:15")
  tab.press("k")
  expect changes_in(tab.address()) == ["3600000.123470145423"]
  expect tab.is_visible("That rubbed out 1 later change. Undo takes it back.")
  tab.click("Undo")
  expect changes_in(tab.address()) == ["7390000.123478145443"] and tab.is_disabled("Undo")
}

test "Escape goes back to the offers and the wish's moment, with Redo as it was" {
  set_time_limit(300s)
  tab = open_link(unchanged_link)
  tab.click("Tilt the plate right")
  tab.click("Undo")
  before = snapshot_of(tab)
  ask_for(tab, "a pour")
  finish_search(tab)
  preview_offer(tab, "Swap the saucer and the plate")
  expect clock_of(tab).starts_with("11:02")
  tab.press_in(css("#offers li:first-child button"), "enter")
  expect tab.texts(css("#preview p")) == ["Tilt the plate 3 right, at 9:03:10"]
  scrub(tab, 14_400)
  tab.click("tonight")
  tab.press("ctrl+shift+z")
  expect pose_of(tab, "plate").ends_with("rotate(21.0)") and tab.is_disabled("Redo")
  tab.press("escape")
  expect tab.count(banner) == 0 and tab.is_visible("Play") and offers_of(tab).size == 6
  expect tab.is_focused(css("#offers li:first-child button"))
  expect clock_of(tab) == "9:03:10" and snapshot_of(tab) == before
  tab.click("a wish")
  tab.press("ctrl+shift+z")
  expect pose_of(tab, "plate").ends_with("rotate(0.0)") and offers_of(tab).is_empty()
}

test "in a preview, moving, tilting, Undo, rubbing out and wishing are off" {
  set_time_limit(240s)
  tab = open_link("0-18000000-0.123478145433")
  tab.visit("/#{unchanged_link}-17000000.123478145433")
  tab.click("Rub out my changes")
  tab.click("Undo")
  ask_for(tab, "an eclipse")
  controls = ["Undo", "Redo", "Rub out my changes", "Wish", "Take me there", "Tilt the plate left"]
  expect not controls.any(label => tab.is_disabled(label))
  preview_offer(tab, early_offer)
  tab.click("Stop")
  tab.click("Pause")
  expect controls.all(label => tab.is_disabled(label))

  before = snapshot_of(tab)
  for key in ["left", "shift+left", "ctrl+z", "ctrl+shift+z"] {
    tab.press_in(css("#grip-mug"), key)
  }

  tab.press_in("Tilt the mug left", "enter")
  tab.point_at(css("#rack"), 690.0, 320.0)
  tab.pointer_down()
  tab.point_at(css("#rack"), 470.0, 120.0)
  expect tab.count(css(".peg")) == 0
  tab.pointer_up()
  expect snapshot_of(tab) == before and tab.count(banner) == 1

  tab.click("Never mind")
  expect tab.is_focused(css("#offers li:first-child button"))
  expect not tab.is_disabled("Redo") and changes_in(tab.address()) == ["17000000.123478145433"]
}

test "Escape closes the help or a tooltip before a preview, and does nothing without one" {
  set_time_limit(240s)
  tab = previewing(unchanged_link)
  tab.click("How it works")
  tab.press("escape")
  expect tab.count(role(:dialog)) == 0 and tab.count(banner) == 1
  tab.hover("Copy a link to this moment")
  wait(1s)
  expect tab.count(role(:tooltip)) == 1
  tab.press("escape")
  expect tab.count(role(:tooltip)) == 0 and tab.count(banner) == 1
  tab.press("escape")
  expect tab.count(banner) == 0
  scrub(tab, 600)
  for key in ["escape", "k"] { tab.press(key) }
  expect clock_of(tab) == "7:10:00" and tab.is_disabled("Undo")
}

test "the banner is in view however the page is scrolled, and hides no button" {
  set_time_limit(240s)
  tab = previewing(unchanged_link)
  for (width, height) in [(1_280, 800), (1_060, 400), (800, 600), (320, 640)] {
    tab.resize(width, height)
    for target in [
      "Copy a link to this moment",
      "Time of evening",
      css("#offers li:last-child button"),
    ] {
      tab.focus(target)
      box = tab.bounding_box(banner)
      expect 0.0 <= box.y and box.y + box.height <= F64(height) and box.x + box.width <= F64(width)
      expect not box.overlaps(tab.bounding_box(target))
    }
  }
}

test "a previewed pour's list has nine new rows, and thirteen struck through in their places" {
  set_time_limit(300s)
  tab = open_link(unchanged_link)
  own = tab.texts(css("#tonight li"))
  ask_for(tab, "a pour")
  preview_offer(tab, "Move the ladle to the bottom shelf, peg 1")
  expect card_of(tab)[0] == "The ladle tips"
  tab.click("tonight")
  (new, lost) = (tab.texts(css("#tonight li:has(mark)")), tab.texts(css("#tonight del")))
  expect new.size == 9 and new.has("9:52 The ladle tips new and wakes the whole rack")
  expect tab.texts(css(".carded")) == ["9:52 The ladle tips new and wakes the whole rack"]
  expect lost.size == 13 and lost[0].starts_with("9:02 Colander and saucer lost")
  expect lost.all(row => own.has(row.replace(" lost", "")))
  times = tab.texts(css("#tonight time")).map(time => time.pad_start(5))
  expect times == times.sorted()

  // The address holds no change, but a copied link opens the previewed evening as if it were kept.
  tab.click("Pause")
  tab.click("Copy a link to this moment")
  copied = tab.copied() else panic("nothing was copied")
  expect changes_in(copied) == ["7390000.123470145423"] and changes_in(tab.address()).is_empty()
  friend = open_link(copied.cut('#').1 else "")
  expect friend.count(css("#preview, mark, del")) == 0 and snapshot_of(friend) == snapshot_of(tab)
  tab.click("tonight")

  // A lost sight can't be visited, and isn't lit in its time.
  scrub(tab, 7_390)
  expect tab.count(css("#tonight li:has(del) :is(button, [aria-current])")) == 0
  expect card_of(tab)[0] == "Each in its own time"
  tab.click("Never mind")
  tab.click("tonight")
  expect tab.texts(css("#tonight li")) == own
}

test "a reload drops a preview" {
  set_time_limit(240s)
  tab = previewing(unchanged_link)
  wait(1s)
  expect pose_of(tab, "teapot").ends_with("rotate(7.0)")
  tab.reload()
  expect tab.count(banner) == 0 and pose_of(tab, "teapot").ends_with("rotate(14.0)")
}

test "opening another link ends a preview, and clears the offers only if its plan is another" {
  set_time_limit(240s)
  tab = previewing(unchanged_link)
  for (fragment, time, offers) in [
    ("12-oops", "9:03:10", 1),
    ("600000-60000", "7:10:00", 1),
    ("660000-60000-0.123478145433", "7:11:00", 0),
  ] {
    preview_offer(tab, early_offer)
    expect tab.count(banner) == 1
    tab.visit("/#{fragment}")
    expect tab.count(banner) == 0 and clock_of(tab) == time and offers_of(tab).size == offers
    expect pose_of(tab, "teapot").ends_with("rotate(14.0)")
  }
}

// This offer doesn't lose the colander and the saucer's rhythm, which plays at the wish's moment.
test "leaving a preview ends the pick, though the moment and zoom are the wish's already" {
  set_time_limit(240s)
  tab = open_link(unchanged_link)
  ask_for(tab, "an eclipse")
  preview_offer(tab, "Move the teapot to the bottom shelf, peg 4")
  tab.click("Stop")
  tab.click("tonight")
  pick_row(tab, "9:02 Colander and saucer")
  tab.click("Pause")
  scrub(tab, 7_390)
  tab.click("Whole evening")
  wait(1s)
  expect tab.address().starts_with("/#{unchanged_link}-pick.colander.saucer.")
  tab.press("escape")
  wait(1s)
  expect tab.address() == "/#{unchanged_link}"
}
