import test_tabs { BrowserTab, css, wait }
import ../rules/plans { eight_braids_link, five_pours_link, unchanged_link }
import ../visits/opening { open_at, open_link, pick_row, scrub }
import ../visits/reading { clock_of, pose_of }

with test_tabs

test "the almanac lists the evening's sights in order, and marks the one that's on" {
  tab = open_at(7_500)
  rows = tab.texts(css("#tonight li"))
  expect rows.size == 21 + 3 + 2
  expect rows.filter(row => row.contains("Colander and saucer") or not row.contains(", for")) == [
    "7:00 Colander and saucer two against one, for 4 min",
    "8:23 An eclipse all six land together",
    "9:02 Colander and saucer three against two, for 10 min",
    "9:29 An eclipse all six land together",
    "9:58 Colander and saucer four against three, for 4 min",
    "10:07 An eclipse all six land together",
    "10:50 The teapot’s last drip and it nods off",
    "11:18 The ladle’s last drip and it nods off",
    "11:40 Colander and saucer in step, for 13 min",
  ]
  expect tab.texts(css("#tonight [aria-current=true] time")) == ["9:02"]
}

test "a rhythm is named, and its bar has a dot for each drip and for the next bar's first" {
  tab = open_at(7_500)
  expect tab.texts(css(".now h2, .now p"))
    == ["Colander and saucer", "three against two, until 9:12"]
  expect tab.count(css(".bar .pen-colander circle")) == 4
  expect tab.count(css(".bar .pen-saucer circle")) == 3
}

test "an eclipse's doodle leads to six splashes at once" {
  tab = open_at(0)
  tab.click("9:29, An eclipse")
  wait(3.8s)
  expect tab.is_visible("in 1…") and tab.count(css(".falling")) == 6
  wait(0.4s)
  expect tab.is_visible("There!") and tab.count(css(".splash")) == 6
  expect tab.count(css("#eclipse")) == 1
  wait(4s)
  expect tab.count(css("#eclipse")) == 0
}

test "in a lull the page offers the next sight, if there is one" {
  tab = open_at(8_700)
  expect tab.is_visible("Next, at 9:29: an eclipse.")
  tab.click("Take me there")
  expect clock_of(tab).starts_with("9:29") and tab.is_visible("in 4…")
  scrub(tab, 17_990)
  expect tab.is_visible("Nothing more is foretold tonight.")
}

test "a ladle that's fed is foretold to tip, and does" {
  set_time_limit(120s)
  tab = open_at(7_400)
  tab.click("Tilt the plate right")
  tab.click("Tilt the plate right")
  tab.click("10:06, The ladle tips")
  expect pose_of(tab, "ladle") == "translate(993 362) rotate(0.0)"
  wait(5s)
  expect pose_of(tab, "ladle") == "translate(993 362) rotate(-48.0)"
    and tab.count(css(".stream")) == 1
}

test "each pour is listed and startles the dishes, and a rhythm that comes back is listed again" {
  tab = open_link(five_pours_link)
  rows = tab.texts(css("#tonight li"))
  expect rows.filter(row => row.contains("tips") or row.contains("Saucer and plate in step")) == [
    "7:00 Saucer and plate in step, for 7 min",
    "7:05 The ladle tips and wakes the whole rack",
    "7:07 Saucer and plate in step, for 26 min",
    "7:28 The ladle tips and wakes the whole rack",
    "8:00 The ladle tips and wakes the whole rack",
    "8:47 The ladle tips and wakes the whole rack",
    "10:33 The ladle tips and wakes the whole rack",
  ]

  scrub(tab, 12_800)
  expect tab.count(css(".startled")) == 0
  scrub(tab, 12_801)
  expect tab.count(css(".startled")) == 6 and tab.texts(css(".now h2")) == ["The ladle tips"]
}

// By three seconds the colander has landed three drops, at 1,248, 2,085 and 2,933 ms. The saucer
// and the plate have each landed one in the tray, and the teapot one in the mug.
test "the ledger says where every drop is" {
  tab = open_at(3)
  tab.click("every drop")
  expect tab.texts(css(".ledger tbody tr")) == [
    "Colander 0.8 s 9,897",
    "Saucer 1.7 s 7,299",
    "Teapot 1.5 s 4,099",
    "Mug 5.9 s 1,401",
    "Plate 1.5 s 9,199",
    "Ladle 11.1 s 1,400",
    "In the tray 5",
    "Evaporated 0",
    "All told 33,300",
  ]

  scrub(tab, 3_600)
  expect tab.texts(css(".ledger tbody tr"))[7..] == ["Evaporated 960", "All told 33,300"]
  scrub(tab, 18_000)
  expect tab.texts(css(".ledger tbody tr")).has("Teapot dry 0")
  expect tab.texts(css(".ledger tbody tr")).has("Ladle just damp 302")
}

// With the mug tilted hard left, a rhythm begins at the eclipse at 9,103,914 ms.
test "the next sight is an eclipse's countdown, even if a rhythm begins at that eclipse" {
  tab = open_link("9098000-60000-0.123478145023")
  tab.press("n")
  expect tab.texts(css(".now h2, .countdown")) == ["An eclipse", "in 4…"]
}

fn shows_the_focused_row(tab: BrowserTab) -> Bool {
  tab.bounding_box(css("#tonight :focus")).overlaps(tab.bounding_box(css("#tonight")))
}

// A rhythm that began ten rows earlier is still playing at 7:28.
test "a sight that's picked by the keyboard stays in view" {
  tab = open_link(five_pours_link)
  tab.press_in(css("#tonight button", showing: "7:28"), "enter")
  wait(1s)
  expect shows_the_focused_row(tab)
}

test "wherever the moment goes, the list follows it unless the keyboard is in the list" {
  tab = open_link("9000000-18000000")
  (row, key) = each(
    (css("#tonight li:first-child button"), "right"),
    (css("#tonight li:last-child button"), "left"),
  )
  for _ in 0..12 {
    tab.press_in(row, key)
    expect shows_the_focused_row(tab)
  }

  for _ in 0..12 { tab.press_in("Listen", key) }
  expect not tab.bounding_box(row).overlaps(tab.bounding_box(css("#tonight")))
}

test "the list goes on following the evening after a row is picked by the mouse" {
  tab = open_at(0)
  tab.click(css("#tonight li:first-child button"))
  tab.hover("Listen")
  for _ in 0..10 { tab.press("n") }
  expect not shows_the_focused_row(tab)
}

test "a change unmarks a rhythm that it cuts short, but not one that had earned its mark" {
  late = open_link("7560000-18000000-7560000.123478145433").texts(css("#tonight li"))
  expect late.has("9:02 Colander and saucer three against two, for 8 min")

  early = open_link("{unchanged_link}-7390000.123478145433").texts(css("#tonight li"))
  expect not early.any(row => row.starts_with("9:02"))
  expect early.has("9:04 Colander and saucer three against two, for 7 min")
}

test "of the rows that are lit, just the one that the card shows is ringed" {
  tab = open_link(eight_braids_link)
  expect tab.count(css("#tonight [aria-current=true]")) == 8
  expect tab.texts(css(".carded")) == ["9:12 Saucer and ladle three against one, for 3 min"]
  pick_row(tab, "9:11 Saucer and teapot")
  expect tab.texts(css(".carded")) == ["9:11 An eclipse all six land together"]
  scrub(tab, 7_980)
  expect tab.texts(css(".carded")) == ["9:11 Saucer and teapot two against one, for 7 min"]
  scrub(tab, 3_000)
  expect tab.count(css(".carded")) == 0
}

test "the card's row is in view, though it's nine below the first that's lit" {
  set_time_limit(120s)
  tab = open_link(eight_braids_link)
  tab.resize(each(1_280, 1_060), 600)
  (row, list) = (tab.bounding_box(css(".carded")), tab.bounding_box(css("#tonight")))
  expect list.y <= row.y and row.y + row.height <= list.y + list.height
}
