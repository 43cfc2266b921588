import test_tabs { BrowserTab, css, open_tab, wait }
import ../rules/plans { unchanged_link }
import ../visits/asking { ask_for, preview_offer }
import ../visits/opening { open_at, open_link, open_on_phone, scrub }
import ../visits/pointing { WindowPoint, bring_to, middle_of, scrolled, swipe_through }
import ../visits/reading { changes_in, clock_of }

with test_tabs

const picture = css("#rack")

fn stance(tab: BrowserTab, dish: Str) -> Text { tab.name_of(css("#grip-{dish}")) }

fn ribbon(tab: BrowserTab, dish: Str) -> Text {
  tab.attribute(css(".ribbon.pen-{dish}"), "d") else ""
}

// Takes hold of the mug, and carries it to a point of the picture.
fn carry_mug(tab: BrowserTab, x: F64, y: F64) {
  tab.point_at(picture, 690.0, 320.0)
  tab.pointer_down()
  tab.point_at(picture, x, y)
}

test "tilting a dish redraws the future and leaves the past" {
  tab = open_at(7_200)
  before = ribbon(tab, "plate")
  tab.click("Tilt the plate right")
  tab.click("Tilt the plate right")
  expect stance(tab, "plate") == "Plate, top shelf, peg 4, tilted 1 right, dripping into the ladle"
  expect ribbon(tab, "plate") != before and ribbon(tab, "plate")[..900] == before[..900]
  scrub(tab, 7_199)
  expect stance(tab, "plate") == "Plate, top shelf, peg 4, tilted 1 left, dripping into the tray"
}

test "both clicks of a double click tilt a dish" {
  tab = open_link(unchanged_link)
  tab.double_click("Tilt the plate right")
  expect changes_in(tab.address()) == ["7390000.123478145443"]
}

test "a dish that's dropped on another changes places with it" {
  tab = open_at(7_200)
  carry_mug(tab, 470.0, 120.0)
  expect tab.attribute(css(".peg.nearest"), "cx") == "461"
  tab.pointer_up()
  expect reading.pose_of(tab, "mug") == "translate(461 172) rotate(7.0)"
  expect reading.pose_of(tab, "colander") == "translate(689 362) rotate(-14.0)"
}

test "a dish goes back if it's dropped off the rack, or at Escape" {
  tab = open_at(7_200)
  carry_mug(tab, 100.0, 100.0)
  tab.pointer_up()
  carry_mug(tab, 470.0, 120.0)
  tab.press("escape")
  tab.pointer_up()
  expect reading.pose_of(tab, "mug") == "translate(689 362) rotate(7.0)" and tab.is_disabled("Undo")
}

test "time waits for a carried dish, even if another finger taps, and goes on if it's interrupted" {
  tab = open_tab("/")
  tab.finger_down(picture, 690.0, 320.0)
  tab.finger_move(picture, 470.0, 120.0)
  tab.finger_down(picture, 990.0, 330.0, finger: 2)
  tab.finger_up(finger: 2)
  wait(2s)
  expect clock_of(tab) == "9:03:10"
  tab.cancel_touch()
  wait(1.5s)
  expect clock_of(tab) == "9:03:11" and tab.is_disabled("Undo")
}

test "the arrow keys tilt a dish and move it, as far as it can go" {
  tab = open_at(7_200)
  for _ in 0..5 {
    tab.press_in(css("#grip-saucer"), "left")
    tab.press_in(css("#grip-saucer"), "shift+left")
  }

  expect reading.pose_of(tab, "saucer") == "translate(385 362) rotate(-21.0)"
  expect tab.is_disabled("Tilt the saucer left") and clock_of(tab) == "9:00:00"
}

test "an earlier change rubs out a later one and says so, and Undo brings that back" {
  tab = open_at(7_200)
  tab.click("Tilt the plate right")
  scrub(tab, 3_600)
  tab.click("Tilt the plate left")
  expect tab.is_visible("That rubbed out 1 later change. Undo takes it back.")
  scrub(tab, 9_000)
  expect stance(tab, "plate").contains("tilted 2 left")
  tab.click("Undo")
  expect stance(tab, "plate").contains("level")
  tab.click("Redo")
  expect stance(tab, "plate").contains("tilted 2 left")
  tab.click("Rub out my changes")
  expect stance(tab, "plate").contains("tilted 1 left")
}

test "just choosing a dish doesn't rub out a later change" {
  tab = open_at(7_200)
  tab.click("Tilt the plate right")
  scrub(tab, 3_600)
  tab.click(css("#grip-mug"))
  scrub(tab, 9_000)
  expect tab.is_visible("Tilt the mug left") and stance(tab, "plate").contains("level")
}

test "the browser's key for Back doesn't tilt the dish that has the focus" {
  tab = open_at(7_200)
  tab.press_in(css("#grip-mug"), "alt+left")
  expect stance(tab, "mug").contains("tilted 1 right")
}

test "an arrow with Alt, Ctrl or Meta is left to the browser, wherever the focus is" {
  tab = open_at(7_200)
  for target in ["Listen", "Choose the mug", "Tilt the plate left", css("#grip-plate")] {
    for held in ["alt", "ctrl", "meta"] {
      for arrow in ["left", "right", "shift+left", "shift+right"] {
        tab.press_in(target, "{held}+{arrow}")
        expect tab.is_disabled("Undo") and clock_of(tab) == "9:00:00"
      }
    }
  }
}

test "on a phone, a swipe up the picture's wall scrolls the page" {
  set_time_limit(120s)
  (width, height) = each((844, 340), (667, 375), (390, 750))
  tab = open_on_phone(unchanged_link, width: width, height: height)
  bring_to(tab, picture, 0.0)
  (box, before) = (tab.bounding_box(picture), scrolled(tab))
  wall = WindowPoint { x: box.x + 0.04 * box.width, y: box.y + 0.45 * box.height }
  swipe_through(tab, [wall, wall.plus(0.0, -80.0)])
  expect scrolled(tab) > before + 40.0 and tab.address() == "/#{unchanged_link}"
}

test "on a phone, a dish that's swiped up or down is dragged, and the page stays" {
  set_time_limit(120s)
  (dish, other) = each(("saucer", "teapot"), ("teapot", "saucer"))
  tab = open_on_phone(unchanged_link)
  bring_to(tab, picture, 40.0)
  before = scrolled(tab)
  swipe_through(tab, [dish, other].map(name => middle_of(tab, css("#grip-{name}"))))
  expect tab.address() == "/#{unchanged_link}-7390000.132478145423-dish.{dish}"
  expect scrolled(tab) == before
}

test "in a preview, a swipe from a dish only scrolls, and a tap chooses it" {
  set_time_limit(240s)
  tab = open_on_phone(unchanged_link)
  ask_for(tab, "an eclipse")
  preview_offer(tab, "")
  tab.click("Stop")
  tab.click("Pause")
  bring_to(tab, picture, 100.0)
  (mug, before) = (css("#grip-mug"), scrolled(tab))
  swipe_through(tab, [middle_of(tab, mug), middle_of(tab, mug).plus(0.0, -80.0)])
  expect scrolled(tab) > before + 40.0 and tab.is_visible("Tilt the plate left")
  tab.tap(mug)
  expect tab.is_visible("Tilt the mug left")
}
