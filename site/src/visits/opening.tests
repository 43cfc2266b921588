// Steps that open the page, and go to a moment of the evening.
import test_tabs { BrowserTab, css, open_blank_tab, open_tab }
import ./pointing { Hand }

// Opens the page, paused at this many seconds after seven.
pub fn open_at(seconds: Int) -> BrowserTab {
  tab = open_tab("/")
  tab.set_frame_rate(20)
  tab.click("Pause")
  scrub(tab, seconds)
  tab
}

// Opens a link, which pauses at its moment.
pub fn open_link(fragment: Str) -> BrowserTab {
  tab = open_tab("/#{fragment}")
  tab.set_frame_rate(20)
  tab
}

// The same, on a screen that's worked by finger.
pub fn open_on_phone(fragment: Str, width: Int = 390, height: Int = 750) -> BrowserTab {
  tab = open_blank_tab()
  tab.add_touch_screen()
  tab.resize(width, height)
  tab.visit("/#{fragment}")
  tab.set_frame_rate(20)
  tab
}

pub fn open_for(hand: Hand, fragment: Str) -> BrowserTab {
  if hand == :finger { open_on_phone(fragment) } else { open_link(fragment) }
}

// Finding the slider by its label would take longer than moving it.
pub fn scrub(tab: BrowserTab, seconds: Int) { tab.type(css("input.evening"), "{seconds}") }

// Picks the row of tonight's list that begins with these words.
pub fn pick_row(tab: BrowserTab, words: Str) {
  row = tab.texts(css("#tonight li")).find_where(it => it.starts_with(words)) else panic("no row")
  tab.click(css("#tonight li:nth-child({row + 1}) .sight"))
}
