// Reads back what the page shows, and what its address holds.
import test_tabs { BrowserTab, css, role }
import ../rules/dish { Dish }
import ../rules/link
import ../rules/plans { picked_link_with }

pub fn clock_of(tab: BrowserTab) -> Text { tab.texts(role(:timer)).join("") }
pub fn card_of(tab: BrowserTab) -> List<Text> { tab.texts(css(".now h2, .now p")) }

// Where a dish is drawn, and how it's turned.
pub fn pose_of(tab: BrowserTab, dish: Str) -> Text {
  (tab.attribute(css("#crock-{dish}"), "transform") else "").cut_text(" scale").0
}

fn clock_and_card_of(tab: BrowserTab) -> List<Text> { tab.texts(css(".clock, .now")) }

// What the person has chosen to look at: the moment, the card, the dish and the close-up.
pub fn view_of(tab: BrowserTab) -> List<Text> {
  clock_and_card_of(tab)
    + tab.texts(css(".caption"))
    + [tab.name_of(css(".name:has(.chosen)")), tab.attribute(css("#rack"), "viewBox") else ""]
}

// All that follows from the plan and the moment: the card, the ledger, and each dish's pose, ribbon
// and drops. This turns to the ledger's tab.
pub fn snapshot_of(tab: BrowserTab) -> List<Text> {
  tab.click("every drop")
  var seen = clock_and_card_of(tab) + tab.texts(css(".ledger tr"))
  for dish in Dish.all {
    seen.push(pose_of(tab, dish.name))
    seen.push(tab.attribute(css(".ribbon.pen-{dish.name}"), "d") else panic("no ribbon"))
    seen.push("{tab.count(css("#drips-{dish.name} *"))}")
    swelling = "#drips-{dish.name} .swelling"
    if tab.count(css(swelling)) == 0 { continue }
    seen.push(tab.attribute(css("{swelling} .drop"), "d") else panic("no drop"))
    seen.push(tab.attribute(css(swelling), "transform") else panic("no place"))
  }

  seen
}

pub fn changes_in(address: Str) -> List<Text> {
  opened = link.parse(address.cut('#').1 else "") else panic("the link should read")
  parts = link.write(link.Link { time: 0, span: 0, plan: opened.plan }).split('-').list()
  parts[2..].map(part => "{part}")
}

// The timeline's span, as the address has it.
pub fn span_of(tab: BrowserTab) -> Int? { tab.address().split('-').list().get(1)?.to_int() }

// The same, if nothing else in the address differs from `picked_link`.
pub fn span_if_still_picked(tab: BrowserTab) -> Int? {
  span = try span_of(tab)
  if tab.address() == "/#{picked_link_with(span)}" { span } else { none }
}
