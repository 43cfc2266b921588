import test_tabs { BrowserTab, css, open_tab, wait }
import ../rules/plans { five_pours_link }
import ../visits/opening { open_at, open_link, pick_row, scrub }
import ../visits/reading { card_of, clock_of, pose_of, snapshot_of, view_of }

with test_tabs

// Copies a link, and opens it in another browser.
fn share(tab: BrowserTab) -> BrowserTab {
  tab.click("Copy a link to this moment")
  address = tab.copied() else panic("nothing was copied")
  open_tab("/#{address.cut('#').1 else ""}", browser: "friend")
}

test "a moment that was played up to looks the same from its link, in another browser" {
  tab = open_at(7_200)
  tab.press_in(css("#grip-plate"), "right")
  scrub(tab, 17_000)
  scrub(tab, 7_000)
  tab.click("Hurry")
  wait(2s)
  tab.click("Hurry")
  wait(1s)
  tab.click("Pause")
  other = share(tab)
  expect other.count(css(".swelling .drop")) == 6
  expect snapshot_of(other) == snapshot_of(tab) and clock_of(other).starts_with("9:04")
}

test "a reload keeps the changes and the moment" {
  tab = open_at(3_600)
  tab.press_in(css("#grip-mug"), "shift+right")
  wait(1s)
  tab.reload()
  expect clock_of(tab) == "8:00:00" and pose_of(tab, "mug") == "translate(765 172) rotate(7.0)"
}

test "saving a change doesn't pause the evening" {
  tab = open_tab("/")
  tab.press_in(css("#grip-mug"), "right")
  wait(2.5s)
  expect clock_of(tab) == "9:03:12" and tab.address().ends_with(".123478145523-dish.mug")
}

test "a link that can't be read says so, and opens the usual evening" {
  tab = open_tab("/#12-oops")
  expect tab.is_visible("That link is too smudged to read.") and clock_of(tab) == "9:03:10"
}

test "a change is kept even if the page is reloaded at once" {
  tab = open_tab("/")
  tab.press_in(css("#grip-mug"), "right")
  tab.reload()
  expect pose_of(tab, "mug") == "translate(689 362) rotate(14.0)"
}

test "a smudged link doesn't take the place of the changes" {
  tab = open_at(3_600)
  tab.press_in(css("#grip-mug"), "right")
  wait(1s)
  tab.visit("/#12-oops")
  wait(1s)
  tab.reload()
  expect pose_of(tab, "mug") == "translate(689 362) rotate(14.0)"
}

type Edit = tilt | swap | undo | redo | rub_out | paste | smudge | go_back

fn make(tab: BrowserTab, step: Edit) {
  match step {
    :tilt => tab.click("Tilt the plate right")
    :swap => tab.press_in(css("#grip-plate"), "shift+right")
    :undo => tab.click("Undo")
    :redo => tab.click("Redo")
    :rub_out => tab.click("Rub out my changes")
    :paste => tab.visit("/#{five_pours_link}")
    :smudge => tab.visit("/#12-oops")
    :go_back => tab.back()
  }
}

fn list_and_plate_of(tab: BrowserTab) -> List<Text> {
  tab.texts(css("#tonight li")) + [pose_of(tab, "plate")]
}

test "straight after anything that touches the plan or the address, a reload keeps the evening" {
  set_time_limit(120s)
  tab = open_tab("/")
  tab.visit("/#3600000-60000-0.123478145523")
  for label in ["Tilt the plate right", "Tilt the plate right", "Undo"] { tab.click(label) }
  if each(false, true) { tab.click("Play") }
  wait(300ms)
  make(tab, each(Edit.all))
  before = list_and_plate_of(tab)
  tab.reload()
  expect list_and_plate_of(tab) == before
}

test "the address follows a zoom" {
  tab = open_at(7_200)
  wait(1s)
  tab.click("One drop")
  wait(1s)
  expect tab.address() == "/#7200000-2000"
}

test "a reload keeps a moment that was chosen while the evening was playing" {
  tab = open_at(3_600)
  tab.click("Play")
  wait(1s)
  scrub(tab, 12_600)
  wait(500ms)
  tab.reload()
  expect clock_of(tab) == "10:30:00"
}

test "however a moment is chosen, the address holds it, and then stays put as the evening plays" {
  set_time_limit(120s)
  tab = open_tab("/")
  tab.set_frame_rate(10)
  if each(false, true) { tab.click("Pause") }
  wait(300ms)
  (target, key) = each(
    ("Listen", "left"),
    ("Listen", "n"),
    ("Listen", "i"),
    ("One drop", "enter"),
    ("9:29, An eclipse", "enter"),
  )
  tab.press_in(target, key)
  (seconds, zoom) = (tab.value("Time of evening").to_int() else panic("no time"), tab.value("Zoom"))
  wait(300ms)
  address = tab.address()
  wait(1s)
  expect tab.address() == address

  // The evening may play on for the 250 ms before the address is written.
  saved = link.parse(address.cut('#').1 else "")
  expect saved is some(found) and 0 <= found.time - seconds * 1_000 < 1_250
  tab.reload()
  expect tab.value("Zoom") == zoom
}

test "the address stays bare while you only watch" {
  tab = open_tab("/")
  wait(1s)
  expect tab.address() == "/"
}

test "after a reload, Undo doesn't wipe out every change at a stroke" {
  tab = open_at(3_600)
  tab.click("Tilt the plate right")
  scrub(tab, 7_200)
  tab.click("Tilt the plate right")
  tab.reload()
  tab.press("ctrl+z")
  expect tab.count(css("#tonight .pencil")) == 2
}

test "Undo takes back what's done on this visit, and stops at the evening that it began with" {
  set_time_limit(120s)
  tab = open_link("3600000-60000-0.123478145523")
  before = list_and_plate_of(tab)
  make(tab, each(Edit.tilt, Edit.swap, Edit.rub_out, Edit.paste))
  expect list_and_plate_of(tab) != before
  tab.click("Undo")
  expect list_and_plate_of(tab) == before and tab.is_disabled("Undo")
}

test "a reload keeps the ladle's close-up" {
  tab = open_link("3600000-18000000")
  tab.click("Choose the ladle")
  tab.click("One drop")
  expect tab.is_visible("A drop on the ladle, in slow motion")
  wait(1s)
  tab.reload()
  expect tab.is_visible("A drop on the ladle, in slow motion")
}

test "a copied link keeps the pick" {
  tab = open_at(0)
  pick_row(tab, "9:12 Saucer and teapot")
  tab.click("Pause")
  scrub(tab, 8_100)
  expect card_of(share(tab)) == ["Saucer and teapot", "two against one, until 9:16"]
}

// Going to the change at 9:15 ends the pick without moving the moment.
test "whatever is chosen last, the address and a copied link show just what the page does" {
  set_time_limit(120s)
  tab = open_link("0-60000-8100000.123478145422")
  pick_row(tab, "9:12 Saucer and teapot")
  tab.click("Pause")
  scrub(tab, 8_100)
  wait(1s)
  before = view_of(tab)
  target = each("Choose the ladle", css("#grip-mug"), "One drop", "9:15, You shift the dishes")
  tab.press_in(target, "enter")
  wait(1s)
  expect view_of(tab) != before
  expect view_of(open_tab(tab.address(), browser: "later")) == view_of(tab)
  expect view_of(share(tab)) == view_of(tab)
}

test "an old link opens on the plate and with no pick, even in a page that has both" {
  tab = open_link("10000-2000-dish.ladle-pick.teapot.plate.1863")
  expect tab.texts(css(".caption, .now h2"))
    == ["A drop on the ladle, in slow motion", "Teapot and plate"]
  tab.visit("/#{each("10000-2000", "7391000-2000")}")
  expect tab.texts(css(".caption, .now h2"))
    == ["A drop on the plate, in slow motion", "Colander and saucer"]
}

// This pick is the saucer and the teapot's rhythm at 7:20. At 9:15 they're in another.
test "a link whose pick isn't playing at its moment opens with no pick" {
  tab = open_link("8100000-60000-pick.saucer.teapot.1258853")
  wait(1s)
  expect card_of(tab)[0] == "Plate and teapot" and tab.address() == "/#8100000-60000"
}

test "a link whose changes are out of order is too smudged to read" {
  tab = open_link("9000000-18000000-7390000.123478145443-3600000.123478145523")
  expect tab.is_visible("That link is too smudged to read.")

  tab.visit("/#9000000-18000000-3600000.123478145523-7390000.123478145443")
  expect clock_of(tab) == "9:30:00"
  expect tab.texts(css("#tonight li:has(.pencil) time")) == ["8:00", "9:03"]
}
