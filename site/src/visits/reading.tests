// Reads back what the page shows, and what its address holds.
import test_tabs { BrowserTab, css, role }
import ../rules/link

pub fn clock_of(tab: BrowserTab) -> Text { tab.texts(role(:timer)).join("") }
pub fn card_of(tab: BrowserTab) -> List<Text> { tab.texts(css(".now h2, .now p")) }

// Where a dish is drawn, and how it's turned.
pub fn pose_of(tab: BrowserTab, dish: Str) -> Text {
  (tab.attribute(css("#crock-{dish}"), "transform") else "").cut_text(" scale").0
}

pub fn changes_in(address: Str) -> List<Text> {
  opened = link.parse(address.cut('#').1 else "") else panic("the link should read")
  parts = link.write(link.Link { time: 0, span: 0, plan: opened.plan }).split('-').list()
  parts[2..].map(part => "{part}")
}

// A link to 9:15, with an hour on the timeline, in a rhythm that the card wouldn't show unasked.
pub const picked = "8100000-3600000-pick.saucer.teapot.7946681"

// The span of the timeline, if nothing else in the address differs from `picked`.
pub fn span_if_still_picked(tab: BrowserTab) -> Int? {
  rest = try tab.address().strip_prefix("/#8100000-")
  (try rest.strip_suffix("-pick.saucer.teapot.7946681")).to_int()
}
