import test_tabs { BrowserTab, css, open_tab, wait }
import ../rules/plans {
  eight_braids_link, eleven_braids_link, five_pours_link, picked_link, unchanged_link,
}
import ../visits/opening { open_at, open_for, open_link, open_on_phone, pick_row }
import ../visits/pointing {
  Hand, bring_to, corner_of, drag_mouse, middle_of, pinch, press_twice, swipe_through,
}
import ../visits/reading { card_of, clock_of, span_if_still_picked }

with test_tabs

const timeline = css("#timeline")

// In a window 1,280 wide, the evening runs from x = 116 to x = 1,226, at 222 to the hour.
fn x_of(hour: F64) -> F64 { 116.0 + (hour - 7.0) * 222.0 }

fn ticks(tab: BrowserTab) -> List<Text> { tab.texts(css(".tick text")) }

test "dragging chooses the moment, and time waits until the drag is over" {
  tab = open_tab("/")
  tab.point_at(timeline, x_of(8.0), 120.0)
  tab.pointer_down()
  expect clock_of(tab) == "8:00:00"
  tab.point_at(timeline, x_of(10.5), 120.0)
  wait(2s)
  expect clock_of(tab) == "10:30:00"
  expect tab.attribute(css("#playhead"), "transform") == "translate(893)"
  tab.pointer_up()
  wait(1.5s)
  expect clock_of(tab) == "10:30:01"
}

test "time goes on after a drag that's interrupted" {
  tab = open_tab("/")
  tab.finger_down(timeline, x_of(8.0), 120.0)
  tab.finger_move(timeline, x_of(11.0), 120.0)
  tab.cancel_touch()
  wait(1.5s)
  expect clock_of(tab) == "11:00:01"
}

test "a pinch and the wheel zoom without moving the moment" {
  tab = open_at(7_200)
  tab.finger_down(timeline, 600.0, 120.0)
  tab.finger_down(timeline, 700.0, 120.0, finger: 2)
  tab.finger_move(timeline, 1_000.0, 120.0, finger: 2)
  tab.finger_up(finger: 2)
  tab.finger_move(timeline, 500.0, 120.0)
  tab.finger_up()
  expect ticks(tab).has("8:45") and not ticks(tab).has("8:00") and clock_of(tab) == "9:00:00"

  for _ in 0..12 { tab.scroll_by(timeline, 0.0, 120.0) }
  expect tab.value("Zoom") == "0" and clock_of(tab) == "9:00:00"
}

test "turning the wheel sideways scrubs, and leaves the zoom" {
  set_time_limit(120s)
  tab = open_link("7200000-18000000")
  tab.scroll_by(timeline, 222.0, 0.0)
  expect clock_of(tab) == "10:00:00" and tab.value("Zoom") == "0"
}

// The colander's first drip lands at 1,248 ms, and the saucer's at 2,085 ms.
test "from close up, each drip is a bead at the time that it lands" {
  tab = open_at(0)
  expect tab.attribute(css(".beads.pen-colander"), "d") == ""
  tab.type("Zoom", "100")
  expect ticks(tab) == ["7:00:00", "7:00:01", "7:00:02"]
  expect tab.attribute(css(".beads.pen-colander"), "d") == "M808.6 52h0"
  expect tab.attribute(css(".beads.pen-saucer"), "d") == ""
}

test "the colander and the saucer braid just after nine, three beads against two" {
  tab = open_at(7_500)
  tab.type("Zoom", "70")
  expect tab.count(css(".braid")) == 1 and tab.count(css(".highlight")) == 1
  expect tab.count(css(".over.pen-colander, .over.pen-saucer")) == 2

  // Their braid is halfway between their lanes, and they cross there at every bar line.
  (colander, saucer) = (beads(tab, "colander"), beads(tab, "saucer"))
  shared = colander.filter(bead => saucer.has(bead))
  expect shared.size >= 4 and shared.all(bead => bead.ends_with(" 66"))
  for bar in 1..shared.size {
    expect colander.find(shared[bar]) == colander.find(shared[bar - 1]).map(at => at + 3)
    expect saucer.find(shared[bar]) == saucer.find(shared[bar - 1]).map(at => at + 2)
    expect (tab.attribute(css(".over.pen-colander"), "d") else "").contains("M{shared[bar]}Q")
      != (tab.attribute(css(".over.pen-saucer"), "d") else "").contains("M{shared[bar]}Q")
  }
}

// The x and y of each of a dish's beads.
fn beads(tab: BrowserTab, dish: Str) -> List<Text> {
  path = (tab.attribute(css(".beads.pen-{dish}"), "d") else "").replace("h0", "")
  path.split('M').list().filter(bead => not bead.is_empty()).map(bead => "{bead}")
}

test "every pour has its doodle and its wake, and every listed rhythm has its braid" {
  tab = open_link(five_pours_link)
  doodles = ["7:05", "7:28", "8:00", "8:47", "10:33"].filter_map(
    time => tab.attribute("{time}, The ladle tips", "transform")
  )

  // The first three have made way for eclipses, and are tethered to their own times.
  expect doodles == ["163.7", "245.1", "350.2", "512.7", "905.4"].map(x => "translate({x} 19)")
  for x in ["135.5", "222.1", "338.7"] { expect tab.count(css(".tether[d$=' {x} 40']")) == 1 }
  expect tab.count(css(".wake")) == 5
  expect tab.count(css(".wake[d^='M135.'], .wake[d^='M905.']")) == 2
  rhythms = tab.texts(css("#tonight li")).count(row => row.contains(", for"))
  expect rhythms > 20 and tab.count(css(".braid")) == rhythms
}

test "changes that are two seconds apart share a doodle until there's room for two" {
  tab = open_at(3_600)
  tab.press_in(css("#grip-plate"), "right")
  opening.scrub(tab, 3_602)
  tab.press_in(css("#grip-plate"), "right")
  pencil = css(".doodle:has(.pencil)")
  expect tab.attribute(pencil, "transform") == "translate(338.0 19)"
  tab.press_in(pencil, "enter")
  expect clock_of(tab) == "8:00:00" and tab.count(pencil) == 2
}

// At 1,001 ms, which is x = 671.6, the saucer's drop is 59% grown and the teapot's 68%.
test "from close up, each ribbon is as wide as its own dish's drop is ripe" {
  tab = open_at(0)
  tab.click("One drop")
  expect (tab.attribute(css(".ribbon.pen-saucer"), "d") else "").contains(" 671.6 73.4 ")
  expect (tab.attribute(css(".ribbon.pen-teapot"), "d") else "").contains(" 671.6 100.5 ")
}

// Opens the page at nine on a phone, and slides a finger from the middle of the timeline.
fn clock_after_swipe(across: F64, down: F64) -> Text {
  tab = open_on_phone("7200000-18000000", height: 600)
  bring_to(tab, timeline, 200.0)
  start = corner_of(tab, timeline).plus(186.0, 100.0)
  swipe_through(tab, [start, start.plus(across, down)])
  clock_of(tab)
}

test "scrolling past the timeline on a phone doesn't lose the moment" {
  expect clock_after_swipe(0.0, -80.0) == "9:00:00"
}

// The middle of a phone's timeline is 9:30, and an hour is 60 pixels.
test "in any direction, a finger scrubs only if it goes more sideways than up or down" {
  set_time_limit(120s)
  (side, vertical) = (each(-1.0, 1.0), each(-1.0, 1.0))
  expect clock_after_swipe(60.0 * side, 80.0 * vertical) == "9:00:00"
  expect clock_after_swipe(60.0 * side, 40.0 * vertical)
    == if side < 0.0 { "8:30:00" } else { "10:30:00" }
}

test "a tap chooses a moment too" { expect clock_after_swipe(0.0, 0.0) == "9:30:00" }

test "a change at the timeline's right end has its doodle" {
  set_time_limit(120s)
  tab = open_link("7200000-1000000")
  for _ in 0..51 { tab.press("right") }
  tab.click("Tilt the plate right")
  expect tab.count(css(".doodle:has(.pencil)")) == 1
}

test "a timeline that's zoomed in still reaches midnight" {
  expect ticks(open_link("17999000-19999")).last() == "12:00:00"
}

// The mug is still dripping at midnight. The ladle has stopped, and is tilted steeply at 11:30.
test "a ribbon isn't a thread under the evening's last drop, or a woken dish's first" {
  set_time_limit(120s)
  (fragment, dish, thread_top) = each(
    ("17995000-2000", "mug", " 135.5 "),
    ("16215000-2000-16200000.123478145426", "ladle", " 191.5 "),
  )
  tab = open_link(fragment)
  expect tab.count(css("#drips-{dish} .swelling")) == 1
  expect not (tab.attribute(css(".ribbon.pen-{dish}"), "d") else "").contains(thread_top)
}

test "none of eight or eleven braids lies over another, on a laptop or a phone" {
  set_time_limit(120s)
  (fragment, playing) = each((eight_braids_link, 8), (eleven_braids_link, 11))
  tab = open_link(fragment)
  tab.resize(each(1_280, 390), 800)
  playhead = tab.bounding_box(css("#playhead"))
  braids = tab.bounding_boxes(css(".braid .over:last-child"))
    .filter(box => box.x <= playhead.x + playhead.width / 2.0 <= box.x + box.width)
  expect braids.size == playing
  for at, braid in braids { expect not braids[..at].any(other => other.overlaps(braid)) }
}

// The height of the braid that's ringed.
fn ringed(tab: BrowserTab) -> F64 {
  [y, tall] = ["y", "height"].filter_map(name => tab.attribute(css(".named"), name)?.to_float())
    else panic("a ring should have a place")
  y + tall / 2.0
}

// Whether the only braid of this dish's that's in view crosses at this height.
fn crosses_at(tab: BrowserTab, dish: Str, y: F64) -> Bool {
  (tab.attribute(css(".over.pen-{dish}"), "d") else "").contains(" {y}Q")
}

// At 9:15 the teapot is in three rhythms, with the saucer, the colander and the plate.
test "the braid that the card names stands out from the others that are playing" {
  tab = open_link("8100000-60000")
  expect crosses_at(tab, "plate", ringed(tab)) and not crosses_at(tab, "saucer", ringed(tab))
  pick_row(tab, "9:12 Saucer and teapot")
  opening.scrub(tab, 8_100)
  expect crosses_at(tab, "saucer", ringed(tab))
  expect tab.count(css(".highlight")) == 3 and tab.count(css(".highlight.faint")) == 2
}

test "no braid stands out while an eclipse has the card, which then goes back to the pick" {
  tab = open_link(eight_braids_link)
  pick_row(tab, "9:11 Saucer and teapot")
  expect card_of(tab)[0] == "An eclipse" and tab.count(css(".named, .faint")) == 0
  wait(4.5s)
  expect card_of(tab)[0] == "Saucer and teapot" and tab.count(css(".named")) == 1
}

test "a change, an eclipse and a pour that are close can each be seen and clicked" {
  set_time_limit(120s)
  labels = ["7:00, You shift the dishes", "7:02, An eclipse", "7:05, The ladle tips"]
  label = labels[each(0..3)]
  tab = open_link("12800659-18000000-0.580612006255")
  expect labels.count(other => tab.bounding_box(other).overlaps(tab.bounding_box(label))) == 1
  tab.click(label)
  expect clock_of(tab).starts_with(label.cut(',').0)
}

test "at any zoom and width, no doodle touches one of another kind" {
  set_time_limit(120s)
  tab = open_link(each(five_pours_link, eleven_braids_link))
  tab.resize(each(1_280, 390), 800)
  for zoom in [0, 5, 15, 30] {
    tab.type("Zoom", "{zoom}")
    boxes = tab.bounding_boxes(css(".doodle"))
    kinds = List.filled_by(boxes.size, at => kind_of(tab, at + 1))
    for one in 0..boxes.size {
      for other in 0..one {
        expect kinds[one] == kinds[other] or not boxes[one].overlaps(boxes[other])
      }
    }
  }
}

fn kind_of(tab: BrowserTab, nth_doodle: Int) -> Text {
  tab.name_of(css(":nth-child({nth_doodle} of .doodle)")).cut(',').1 else panic("no label")
}

// What comes later in a drawing lies on top.
test "every eclipse and pour has its dotted line, beneath the braids" {
  tab = open_link("9700000-18000000-5573222.857014460121")
  rare = tab.count(css("#tonight li:has(.corona, .bowl)"))
  expect rare > 10 and tab.count(css(".plumb")) == rare
  expect tab.count(css(".plumb:has(~ g .braid)")) == rare
}

test "a double click or tap on an eclipse's doodle goes to watch its countdown" {
  set_time_limit(120s)
  hand = each(Hand.all)
  tab = open_for(hand, unchanged_link)
  press_twice(tab, "8:23, An eclipse", hand, 80ms)
  expect card_of(tab)[0] == "An eclipse" and tab.is_visible("in 4…")
  wait(300ms)

  // The countdown begins at 5,032,601, and plays for five frames before the address is written.
  expect tab.address() == "/#5032851-20000"
}

test "a pinch zooms in from a doodle and out from a dish's name, whichever finger lands first" {
  set_time_limit(120s)
  (button, across, share) = each(("9:29, An eclipse", 0.0, 0.3), ("Choose the teapot", 150.0, -0.3))
  tab = open_on_phone(picked_link)
  (one, other) = (middle_of(tab, button), middle_of(tab, timeline).plus(across, 0.0))
  if each(false, true) { pinch(tab, one, other, share) } else { pinch(tab, other, one, share) }
  span = span_if_still_picked(tab) else panic("more than the zoom has changed: {tab.address()}")
  expect if share > 0.0 { span < 3_000_000 } else { span > 6_000_000 }
}

test "a tap on a dish's name only chooses it, and a drag from a name or a doodle does nothing" {
  set_time_limit(120s)
  tab = open_on_phone(picked_link)
  for button in ["Choose the mug", "9:29, An eclipse"] {
    start = middle_of(tab, button)
    swipe_through(tab, [start, start.plus(60.0, 0.0)])
    expect tab.address() == "/#{picked_link}"
  }

  tab.tap("Choose the teapot")
  wait(300ms)
  expect tab.address() == "/#8100000-3600000-dish.teapot-pick.saucer.teapot.7946681"
}

test "a mouse that slips as it clicks a dish's name or a doodle still works it, and doesn't scrub" {
  set_time_limit(120s)
  (label, address) = each(
    ("Choose the mug", "/#{unchanged_link}-7380000.123478145443-dish.mug"),
    ("9:03, You shift the dishes", "/#7380000-60000-7380000.123478145443"),
  )
  tab = open_link("{unchanged_link}-7380000.123478145443")
  start = middle_of(tab, label)
  drag_mouse(tab, start, start.plus(8.0, 0.0))
  wait(300ms)
  expect tab.address() == address
}
