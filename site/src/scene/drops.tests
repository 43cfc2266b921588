import test_tabs { BrowserTab, css, wait }
import ../rules/clock { midnight }
import ../rules/link { Link }
import ../rules/plans { five_pours, pouring_on_the_saucer }
import ../rules/rack { Peg, Rack, Tilt }
import ../visits/opening { open_at, open_link, scrub }
import ../visits/reading { pose_of }

with test_tabs

fn tray_level(tab: BrowserTab) -> Text {
  (tab.attribute(css("#tray-water"), "d") else "").split(' ').list()[1]
}

// The colander's foot is 33 either side of its peg at (461, 172), and it leans 14° to the left.
test "a drop hangs from the low side of its dish" {
  tab = open_at(0)
  expect tab.attribute(css("#drips-colander .swelling"), "transform") == "translate(429.2 181.1)"
}

// All 33,300 drops would stand 46 deep, so 14,966 stand 21 deep.
test "the tray fills as the ledger says" {
  tab = open_at(0)
  expect tray_level(tab) == "471"
  scrub(tab, 7_390)
  tab.click("every drop")
  expect tab.is_visible("14,966") and tray_level(tab) == "450"
}

test "the ladle starts seven eighths full" {
  expect open_at(0).attribute(css(".pool"), "rx") == "40.25"
}

// The mug stands at (689, 362) and leans 7° to the right, and its near rim is 26 left and 90 up.
test "a drop splashes on the dish that catches it, or else in the tray" {
  tab = open_at(2)
  expect tab.attribute(css("#drips-teapot .splash"), "transform") == "translate(673.8 269.3)"
  expect (tab.attribute(css("#drips-plate .splash"), "transform") else "").ends_with(" 471.0)")
}

// The saucer stands at (993, 362) and leans 21° to the left, and its near rim is 40 left and 55 up.
test "a pour from the top shelf streams onto the dish beneath" {
  tab = open_link(link.write(Link { time: 316_500, span: midnight, plan: pouring_on_the_saucer() }))
  expect tab.count(css(".stream")) == 1
  expect tab.attribute(css("#drips-ladle .splash"), "transform") == "translate(936.3 324.8)"
}

test "a ladle that's moved in mid-pour doesn't stream where none of its water goes" {
  time = each(315_800, 316_500)
  tab = open_link(link.write(Link { time, span: midnight, plan: pouring_on_the_saucer() }))
  tab.press_in(css("#grip-ladle"), "shift+left")
  expect tab.count(css(".stream")) == 0
  tab.click("Undo")
  expect tab.count(css(".stream")) == 1
}

test "a drop that the mug has caught doesn't splash in the tray when the mug is moved" {
  tab = open_at(2)
  tab.press_in(css("#grip-mug"), "shift+right")
  expect tab.count(css("#drips-teapot .splash")) == 0
}

// The dish on the bottom shelf that a splash is drawn on, or none if it's in the tray.
fn splashed(transform: Str, rack: Rack) -> Dish? {
  [x, y] = transform
      .replace("translate(", "")
      .replace(")", "")
      .split(' ')
      .list()
      .filter_map(number => number.to_float())
    else panic("a splash should have a place")
  if y > geometry.bottom_shelf { return none }
  peg = 2 * ((x - 385.0) / 152.0).round().to_int_clamped()
  rack.dish_on(peg) else panic("a splash is in the air")
}

// The ladle tips at 315,453 ms, and its pour lands at 315,853, with three other dishes' drips.
type MidPour = Int where 315_453 < it <= 316_300

test "however the rack is changed, water is only drawn landing where it's counted" (
  moved: Dish,
  peg: Peg,
  tilt: Tilt,
  at: MidPour,
) {
  set_time_limit(120s)
  rack = pouring_on_the_saucer().rack_at(at).moved(moved, peg).tilted(moved, tilt)
  plan = pouring_on_the_saucer().changed(at, rack)
  tab = open_link(link.write(Link { time: 316_300, span: 60_000, plan }))
  for dish in [Dish.ladle, :saucer, :teapot, :plate] {
    from = plan.rack_at(315_453).spot(dish)
    catcher = plan.rack_at(315_853).beneath(from)
    splash = css("#drips-{dish.name} .splash")
    if tab.count(splash) == 0 {
      expect rack.beneath(from) != catcher or (dish == :ladle and rack.spot(dish) != from)
    } else {
      expect splashed(tab.attribute(splash, "transform") else "", rack) == catcher
    }
  }
}

test "a pour has only one splash" {
  tab = open_link("12800659-18000000-0.580612006255")
  expect tab.count(css(".stream")) == 1 and tab.count(css("#drips-ladle .splash")) == 1
}

test "all through a pour, into the tray or a dish, the ladle splashes just where its stream lands" {
  set_time_limit(120s)
  plan = each(five_pours(), pouring_on_the_saucer())
  tab = open_link(link.write(Link { time: 315_453, span: 60_000, plan }))
  tab.click("Play")
  for _ in 0..32 {
    wait(100ms)
    expect tab.count(css("#drips-ladle .splash")) == tab.count(css(".stream"))
    if tab.count(css(".stream")) == 0 { continue }
    path = (tab.attribute(css(".stream"), "d") else "").split(' ').list()
    foot = path[path.size - 2..].filter_map(number => number.to_float()?.to_fixed(1)).join(" ")
    expect tab.attribute(css("#drips-ladle .splash"), "transform") == "translate({foot})"
  }
}

test "a pour's splash is at its brightest as the pour lands" {
  tab = open_link(link.write(Link { time: 315_853, span: 60_000, plan: five_pours() }))
  expect tab.attribute(css("#drips-ladle .splash"), "opacity") == "1"
}

test "an eclipse's doodle leads to six splashes at once" {
  tab = open_at(0)
  tab.click("9:29, An eclipse")
  wait(3.8s)
  expect tab.is_visible("in 1…") and tab.count(css(".falling")) == 6
  wait(0.4s)
  expect tab.is_visible("There!") and tab.count(css(".splash")) == 6
  expect tab.count(css("#eclipse")) == 1
  wait(4s)
  expect tab.count(css("#eclipse")) == 0
}

test "a ladle that's fed is foretold to tip, and does" {
  set_time_limit(120s)
  tab = open_at(7_400)
  tab.click("Tilt the plate right")
  tab.click("Tilt the plate right")
  tab.click("10:06, The ladle tips")
  expect pose_of(tab, "ladle") == "translate(993 362) rotate(0.0)"
  wait(5s)
  expect pose_of(tab, "ladle") == "translate(993 362) rotate(-48.0)"
    and tab.count(css(".stream")) == 1
}
