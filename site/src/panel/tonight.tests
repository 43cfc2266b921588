import test_tabs { BrowserTab, css, role, wait }
import ../rules/plans { eight_braids_link, five_pours_link, unchanged_link }
import ../visits/asking { ask_for, offers_of, preview_offer }
import ../visits/opening { open_at, open_for, open_link, open_on_phone, pick_row, scrub }
import ../visits/pointing { Hand, bring_to, corner_of, press_twice, swipe_through }
import ../visits/reading { card_of, changes_in, clock_of, pose_of }

with test_tabs

test "the almanac lists the evening's sights in order, and marks the one that's on" {
  tab = open_at(7_500)
  listed = tab.texts(css("#tonight li"))
  expect listed.size == 21 + 3 + 2
  expect listed.filter(row => row.contains("Colander and saucer") or not row.contains(", for")) == [
    "7:00 Colander and saucer two against one, for 4 min",
    "8:23 An eclipse all six land together",
    "9:02 Colander and saucer three against two, for 10 min",
    "9:29 An eclipse all six land together",
    "9:58 Colander and saucer four against three, for 4 min",
    "10:07 An eclipse all six land together",
    "10:50 The teapot’s last drip and it nods off",
    "11:18 The ladle’s last drip and it nods off",
    "11:40 Colander and saucer in step, for 13 min",
  ]
  expect tab.texts(css("#tonight [aria-current=true] time")) == ["9:02"]
}

test "each pour is listed and startles the dishes, and a rhythm that comes back is listed again" {
  tab = open_link(five_pours_link)
  listed = tab.texts(css("#tonight li"))
  expect listed.filter(row => row.contains("tips") or row.contains("Saucer and plate in step")) == [
    "7:00 Saucer and plate in step, for 7 min",
    "7:05 The ladle tips and wakes the whole rack",
    "7:07 Saucer and plate in step, for 26 min",
    "7:28 The ladle tips and wakes the whole rack",
    "8:00 The ladle tips and wakes the whole rack",
    "8:47 The ladle tips and wakes the whole rack",
    "10:33 The ladle tips and wakes the whole rack",
  ]

  scrub(tab, 12_800)
  expect tab.count(css(".startled")) == 0
  scrub(tab, 12_801)
  expect tab.count(css(".startled")) == 6 and tab.texts(css(".now h2")) == ["The ladle tips"]
}

test "a change unmarks a rhythm that it cuts short, but not one that had earned its mark" {
  late = open_link("7560000-18000000-7560000.123478145433").texts(css("#tonight li"))
  expect late.has("9:02 Colander and saucer three against two, for 8 min")

  early = open_link("{unchanged_link}-7390000.123478145433").texts(css("#tonight li"))
  expect not early.any(row => row.starts_with("9:02"))
  expect early.has("9:04 Colander and saucer three against two, for 7 min")
}

test "of the rows that are lit, just the one that the card shows is ringed" {
  tab = open_link(eight_braids_link)
  expect tab.count(css("#tonight [aria-current=true]")) == 8
  expect tab.texts(css(".carded")) == ["9:12 Saucer and ladle three against one, for 3 min"]
  pick_row(tab, "9:11 Saucer and teapot")
  expect tab.texts(css(".carded")) == ["9:11 An eclipse all six land together"]
  scrub(tab, 7_980)
  expect tab.texts(css(".carded")) == ["9:11 Saucer and teapot two against one, for 7 min"]
  scrub(tab, 3_000)
  expect tab.count(css(".carded")) == 0
}

test "the card's row is in view, though it's nine below the first that's lit" {
  set_time_limit(120s)
  tab = open_link(eight_braids_link)
  tab.resize(each(1_280, 1_060), 600)
  (row, list) = (tab.bounding_box(css(".carded")), tab.bounding_box(css("#tonight")))
  expect list.y <= row.y and row.y + row.height <= list.y + list.height
}

fn shows_the_focused_row(tab: BrowserTab) -> Bool {
  tab.bounding_box(css("#tonight :focus")).overlaps(tab.bounding_box(css("#tonight")))
}

// A rhythm that began ten rows earlier is still playing at 7:28.
test "a sight that's picked by the keyboard stays in view" {
  tab = open_link(five_pours_link)
  tab.press_in(css("#tonight button", showing: "7:28"), "enter")
  wait(1s)
  expect shows_the_focused_row(tab)
}

test "wherever the moment goes, the list follows it unless the keyboard is in the list" {
  tab = open_link("9000000-18000000")
  (row, key) = each(
    (css("#tonight li:first-child button"), "right"),
    (css("#tonight li:last-child button"), "left"),
  )
  for _ in 0..12 {
    tab.press_in(row, key)
    expect shows_the_focused_row(tab)
  }

  for _ in 0..12 { tab.press_in("Listen", key) }
  expect not tab.bounding_box(row).overlaps(tab.bounding_box(css("#tonight")))
}

test "the list goes on following the evening after a row is picked by the mouse" {
  tab = open_at(0)
  tab.click(css("#tonight li:first-child button"))
  tab.hover("Listen")
  for _ in 0..10 { tab.press("n") }
  expect not shows_the_focused_row(tab)
}

const tilt_then_move = "3600000.123478145443-9000000.123678145443"
const tilt_and_back = "3600000.123478145443-7390000.123478145423-9000000.123678145423"

fn open_with(changes: Str) -> BrowserTab { open_link("{unchanged_link}-{changes}") }

fn eraser(time: Str) -> Text { role(:button, "Rub out the {time} change") }
fn changes_of(tab: BrowserTab) -> Text { changes_in(tab.address()).join("-") }
fn pours_of(tab: BrowserTab) -> List<Text> { tab.texts(css("#tonight li:has(.bowl) time")) }
fn eclipses_of(tab: BrowserTab) -> List<Text> { tab.texts(css("#tonight li:has(.corona) time")) }

test "rubbing out the only change leaves the usual evening, paused where it was" {
  tab = open_with("7390000.123478145443")
  expect pours_of(tab) == ["10:06"] and tab.count(css(".eraser")) == 1
  tab.click(eraser("9:03"))
  expect tab.address() == "/#{unchanged_link}" and tab.count(css("#tonight li")) == 26
  expect pours_of(tab).is_empty() and tab.count(css(".eraser")) == 0
  wait(2s)
  expect clock_of(tab) == "9:03:10" and tab.is_visible("Play")
}

test "a later move outlasts the tilt before it, and Undo and Redo take one step" {
  set_time_limit(120s)
  tab = open_with(tilt_then_move)
  expect pours_of(tab).size == 3
  tab.click(eraser("8:00"))
  expect changes_of(tab) == "9000000.123678145423" and not tab.screen().contains("nothing to do")
  expect pours_of(tab).is_empty() and eclipses_of(tab) == ["8:23", "9:29"]
  expect pose_of(tab, "plate").ends_with("rotate(-7.0)")
  tab.click("Undo")
  expect changes_of(tab) == tilt_then_move and tab.is_disabled("Undo")
  tab.click("Redo")
  expect changes_of(tab) == "9000000.123678145423"
  tab.click("Undo")
  tab.click(eraser("9:30"))
  expect changes_of(tab) == "3600000.123478145443" and tab.is_disabled("Redo")
}

test "a later tilt ends at the same tilt, on the dish's own peg" {
  (changes, left, pour) = each(
    ("3600000.123478145463-7390000.123478145453", "7390000.123478145453", "9:53"),
    ("3600000.123458145423-7390000.123458145443", "7390000.123478145443", "10:06"),
  )
  tab = open_with(changes)
  tab.click(eraser("8:00"))
  expect changes_of(tab) == left and pours_of(tab) == [pour]
}

// The 8:00 change swaps the saucer and the mug, and the 9:00 change swaps the mug and the plate.
test "a dish in the way changes places as by hand, even to where the rubbed-out change had put it" {
  tab = open_with("3600000.143278145423-7200000.143728145423")
  tab.click(eraser("8:00"))
  expect tab.address() == "/#{unchanged_link}-7200000.143728145423"
  expect tab.name_of(css("#grip-saucer")).starts_with("Saucer, bottom shelf, peg 3,")
}

test "by keyboard, a change that's left with nothing to do goes too, and the page says so" {
  set_time_limit(120s)
  tab = open_with(tilt_and_back)
  tab.press_in(css("#tonight .sight", showing: "8:00"), "tab")
  expect tab.is_focused(eraser("8:00"))
  tab.press(each("enter", "space"))
  expect changes_of(tab) == "9000000.123678145423" and tab.is_visible("Play")
  expect tab.is_visible("That left 1 later change with nothing to do, so it went too.")
  expect tab.texts(css("#tonight :focus time")) == ["8:13"]
  tab.press("ctrl+z")
  expect changes_of(tab) == tilt_and_back and tab.is_disabled("Undo")
}

test "two changes that are left with nothing to do are counted" {
  tab = open_with("60000.123458145443-120000.123458145423-180000.123478145423")
  tab.click(eraser("7:01"))
  expect changes_of(tab) == ""
  expect tab.is_visible("That left 2 later changes with nothing to do, so they went too.")
}

test "the focus goes to the next row's own button, or else the last's, and is in view" {
  set_time_limit(120s)
  (changes, time, focused) = each(
    ("1800000.123478145424-1860000.123478145434", "7:30", "7:31"),
    ("18000000.123678145423", "12:00", "11:40"),
  )
  tab = open_with(changes)
  tab.press_in(eraser(time), "enter")
  wait(1s)
  expect tab.texts(css("#tonight .sight:focus time")) == [focused]
  expect tab.bounding_box(css("#tonight :focus")).overlaps(tab.bounding_box(css("#tonight")))
}

test "rubbing out a change in the middle moves the later pours, and leaves the earlier ledger" {
  set_time_limit(120s)
  tab = open_with("3600000.123478145443-7390000.123470145443-9000000.143270145443")
  expect pours_of(tab) == ["8:24", "9:14", "10:55"]
  scrub(tab, 7_200)
  tab.click("every drop")
  ledger = tab.texts(css(".ledger tr"))
  tab.click("tonight")
  tab.click(eraser("9:03"))
  expect changes_of(tab) == "3600000.123478145443-9000000.143278145443"
  expect pours_of(tab) == ["8:24", "9:17", "11:03"]
  tab.click("every drop")
  expect clock_of(tab) == "9:00:00" and tab.texts(css(".ledger tr")) == ledger
}

test "the erasers are off in a preview, and one ends the pick and the offers but not the playing" {
  set_time_limit(300s)
  tab = open_with(tilt_then_move)
  ask_for(tab, "an eclipse")
  preview_offer(tab, "")
  tab.click("Stop")
  tab.click("tonight")
  expect tab.count(css(".eraser")) == 2 and tab.count(css(".eraser:enabled")) == 0
  tab.click("Never mind")
  expect offers_of(tab).size > 0
  tab.click("tonight")
  pick_row(tab, "7:56 Colander and plate")
  wait(2s)
  expect tab.address().contains("-pick.colander.plate.")
  before = clock_of(tab)
  tab.click(eraser("9:30"))
  expect clock_of(tab) == before and tab.address().ends_with("-60000-3600000.123478145443")
  wait(2s)
  expect before < clock_of(tab) < "7:57:59" and tab.is_visible("Pause")
  tab.click("a wish")
  expect tab.count(css("#offers, .asked")) == 0
}

test "the zoom and the chosen dish stay, and the rest of the row still goes to the change" {
  tab = open_link("7390000-60000-{tilt_then_move}-dish.ladle")
  tab.click(eraser("9:30"))
  expect tab.address() == "/#7390000-60000-3600000.123478145443-dish.ladle"
  pick_row(tab, "8:00 You shift the dishes")
  expect clock_of(tab) == "8:00:00" and changes_of(tab) == "3600000.123478145443"
}

// The list opens at 9:03, more than one swipe below this change.
test "on a phone, the list stays where a finger scrolls it, and an eraser there can be tapped" {
  set_time_limit(120s)
  tab = open_on_phone("{unchanged_link}-{tilt_then_move}", width: 320, height: 640)
  list = css("#tonight")
  expect not tab.overflows_horizontally(list) and not tab.overflows_horizontally(css("html"))
  bring_to(tab, list, 0.0)
  for _ in 0..2 {
    expect not tab.bounding_box(eraser("8:00")).overlaps(tab.bounding_box(list))
    start = corner_of(tab, list).plus(100.0, 20.0)
    swipe_through(tab, [start, start.plus(0.0, 170.0)], rest: 1s)
    wait(1s)
  }

  box = tab.bounding_box(eraser("8:00"))
  expect box.overlaps(tab.bounding_box(list)) and box.width >= 44.0 and box.height >= 42.0
  expect not tab.overflows_horizontally(css("#tonight .sight", showing: "8:00"))
  tab.tap(eraser("8:00"))
  expect changes_of(tab) == "9000000.123678145423" and clock_of(tab) == "9:03:10"
  expect tab.count(css("#tonight :focus")) == 1

  // It still follows the evening afterwards.
  scrub(tab, 17_000)
  expect tab.bounding_box(css("#tonight li:last-child")).overlaps(tab.bounding_box(list))
}

const five_seconds_apart = "7390000.123478145443-7395000.123678145443"

fn press_first_eraser_twice(hand: Hand, gap: Duration) -> BrowserTab {
  tab = open_for(hand, "{unchanged_link}-{five_seconds_apart}")
  press_twice(tab, css(":nth-child(1 of li:has(.eraser)) .eraser"), hand, gap)
  tab
}

test "a double click or tap on an eraser rubs out one change, and one Undo brings it back" {
  set_time_limit(120s)
  tab = press_first_eraser_twice(each(Hand.all), each(80ms, 250ms, 450ms))
  expect changes_of(tab) == "7395000.123678145423" and tab.count(css("#tonight .sight:focus")) == 1
  tab.click("Undo")
  expect changes_of(tab) == five_seconds_apart and tab.is_disabled("Undo")
}

test "two presses on an eraser's spot, a second apart, rub out two changes" {
  set_time_limit(120s)
  expect changes_of(press_first_eraser_twice(each(Hand.all), 1s)) == ""
}

test "a quick press on the next row's eraser is no double" {
  set_time_limit(120s)
  tab = open_with(five_seconds_apart)
  tab.click(css(":nth-child(2 of li:has(.eraser)) .eraser"))
  tab.click(eraser("9:03"))
  expect changes_of(tab) == ""
}

test "a key is never the second of a double, so Enter goes to the row that an eraser gave the focus" {
  set_time_limit(120s)
  tab = open_with(five_seconds_apart)
  tab.click(css(":nth-child(1 of li:has(.eraser)) .eraser"))
  wait(100ms)
  tab.press("enter")
  wait(300ms)
  expect tab.address() == "/#7395000-60000-7395000.123678145423"
}

// Going to a sight scrolls the list, which brings another row or its eraser under the finger.
test "a double tap on a row goes to that row's sight" {
  set_time_limit(120s)
  tab = open_on_phone(unchanged_link)
  press_twice(tab, css("#tonight .sight", showing: "9:14"), :finger, 600ms)
  expect card_of(tab) == ["Plate and teapot", "five against two, until 9:17"]
}
