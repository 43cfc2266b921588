// Steps that the page tests share.
import test_tabs { BrowserTab, becomes_true, css, open_tab, role }
import ./rules/link

// Opens the page, paused at this many seconds after seven.
pub fn open_at(seconds: Int) -> BrowserTab {
  tab = open_tab("/")
  tab.set_frame_rate(20)
  tab.click("Pause")
  scrub(tab, seconds)
  tab
}

// Opens a link, which pauses at its moment.
pub fn open_link(fragment: Str) -> BrowserTab {
  tab = open_tab("/#{fragment}")
  tab.set_frame_rate(20)
  tab
}

pub fn scrub(tab: BrowserTab, seconds: Int) { tab.type("Time of evening", "{seconds}") }

pub fn clock_of(tab: BrowserTab) -> Text { tab.texts(role(:timer)).join("") }

// Picks the row of tonight's list that begins with these words.
pub fn pick_row(tab: BrowserTab, words: Str) {
  row = tab.texts(css("#tonight li")).find_where(it => it.starts_with(words)) else panic("no row")
  tab.click(css("#tonight li:nth-child({row + 1}) .sight"))
}

// Asks for "an eclipse", "a pour" or "a rhythm", and leaves the search running.
pub fn ask_for(tab: BrowserTab, sight: Str) {
  tab.click("a wish")
  tab.type("I wish for", sight)
  tab.click("Wish")
}

pub fn finish_search(tab: BrowserTab) {
  expect becomes_true(5s, () => tab.count(css(".verdict")) == 1)
}

// Opens a link, and waits for all the offers of a wish.
pub fn wish_at(fragment: Str, sight: Str) -> BrowserTab {
  tab = open_link(fragment)
  ask_for(tab, sight)
  finish_search(tab)
  tab
}

pub fn offers_of(tab: BrowserTab) -> List<Text> { tab.texts(css("#offers li")) }

// Previews the offer that begins with these words, as soon as the search has found it.
pub fn preview_offer(tab: BrowserTab, words: Str) {
  expect becomes_true(5s, () => offers_of(tab).any(it => it.starts_with(words)))
  row = offers_of(tab).find_where(it => it.starts_with(words)) else panic("no offer")
  tab.click(css("#offers li:nth-child({row + 1}) button"))
}

pub fn changes_in(address: Str) -> List<Text> {
  opened = link.parse(address.cut('#').1 else "") else panic("the link should read")
  parts = link.write(link.Link { time: 0, span: 0, plan: opened.plan }).split('-').list()
  parts[2..].map(part => "{part}")
}

pub fn card_of(tab: BrowserTab) -> List<Text> { tab.texts(css(".now h2, .now p")) }

// Where a dish is drawn, and how it's turned.
pub fn pose_of(tab: BrowserTab, dish: Str) -> Text {
  (tab.attribute(css("#crock-{dish}"), "transform") else "").cut_text(" scale").0
}
