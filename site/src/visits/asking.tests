// Steps that make a wish, and preview its offers.
import test_tabs { BrowserTab, becomes_true, css }
import ./opening { open_link }

// Asks for "an eclipse", "a pour" or "a rhythm", and leaves the search running. A rhythm is between
// the colander and a partner.
pub fn ask_for(tab: BrowserTab, sight: Str, partner: Str? = none, meter: Str? = none) {
  tab.click("a wish")
  tab.type("I wish for", sight)
  if partner is some(dish) { tab.type("The other dish", dish) }
  if meter is some(words) { tab.type("Meter", words) }
  tab.click("Wish")
}

pub fn finish_search(tab: BrowserTab) {
  expect becomes_true(5s, () => tab.count(css(".verdict")) == 1)
}

// Opens a link, and waits for all the offers of a wish.
pub fn wish_at(fragment: Str, sight: Str) -> BrowserTab {
  tab = open_link(fragment)
  ask_for(tab, sight)
  finish_search(tab)
  tab
}

// What was wished for, whether it's coming, and how the search ended.
pub fn outlook_of(tab: BrowserTab) -> List<Text> {
  tab.texts(css(".asked, .coming span, .verdict"))
}

pub fn offers_of(tab: BrowserTab) -> List<Text> { tab.texts(css("#offers li")) }

// Previews the offer that begins with these words, as soon as the search has found it.
pub fn preview_offer(tab: BrowserTab, words: Str) {
  expect becomes_true(5s, () => offers_of(tab).any(it => it.starts_with(words)))
  row = offers_of(tab).find_where(it => it.starts_with(words)) else panic("no offer")
  tab.click(css("#offers li:nth-child({row + 1}) button"))
}
