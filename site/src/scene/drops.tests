import test_tabs { BrowserTab, css }
import ../visits { open_at, scrub }

with test_tabs

fn tray_level(tab: BrowserTab) -> Text {
  (tab.attribute(css("#tray-water"), "d") else "").split(' ').list()[1]
}

// The colander's foot is 33 either side of its peg at (461, 172), and it leans 14° to the left.
test "a drop hangs from the low side of its dish" {
  tab = open_at(0)
  expect tab.attribute(css("#drips-colander .swelling"), "transform") == "translate(429.2 181.1)"
}

// All 33,300 drops would stand 46 deep, so 14,966 stand 21 deep.
test "the tray fills as the ledger says" {
  tab = open_at(0)
  expect tray_level(tab) == "471"
  scrub(tab, 7_390)
  tab.click("every drop")
  expect tab.is_visible("14,966") and tray_level(tab) == "450"
}

test "the ladle starts seven eighths full" {
  expect open_at(0).attribute(css(".pool"), "rx") == "40.25"
}
