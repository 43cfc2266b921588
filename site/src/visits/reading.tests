// Reads back what the page shows, and what its address holds.
import test_tabs { BrowserTab, css, role }
import ../rules/link
import ../rules/plans { picked_link_with }

pub fn clock_of(tab: BrowserTab) -> Text { tab.texts(role(:timer)).join("") }
pub fn card_of(tab: BrowserTab) -> List<Text> { tab.texts(css(".now h2, .now p")) }

// Where a dish is drawn, and how it's turned.
pub fn pose_of(tab: BrowserTab, dish: Str) -> Text {
  (tab.attribute(css("#crock-{dish}"), "transform") else "").cut_text(" scale").0
}

pub fn changes_in(address: Str) -> List<Text> {
  opened = link.parse(address.cut('#').1 else "") else panic("the link should read")
  parts = link.write(link.Link { time: 0, span: 0, plan: opened.plan }).split('-').list()
  parts[2..].map(part => "{part}")
}

// The timeline's span, as the address has it.
pub fn span_of(tab: BrowserTab) -> Int? { tab.address().split('-').list().get(1)?.to_int() }

// The same, if nothing else in the address differs from `picked_link`.
pub fn span_if_still_picked(tab: BrowserTab) -> Int? {
  span = try span_of(tab)
  if tab.address() == "/#{picked_link_with(span)}" { span } else { none }
}
