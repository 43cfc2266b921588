// Steps that the page tests share.
import test_tabs { BrowserTab, becomes_true, css, open_blank_tab, open_tab, role, wait }
import ./rules/link

// Opens the page, paused at this many seconds after seven.
pub fn open_at(seconds: Int) -> BrowserTab {
  tab = open_tab("/")
  tab.set_frame_rate(20)
  tab.click("Pause")
  scrub(tab, seconds)
  tab
}

// Opens a link, which pauses at its moment.
pub fn open_link(fragment: Str) -> BrowserTab {
  tab = open_tab("/#{fragment}")
  tab.set_frame_rate(20)
  tab
}

// The same, on a screen that's worked by finger.
pub fn open_on_phone(fragment: Str, width: Int = 390, height: Int = 750) -> BrowserTab {
  tab = open_blank_tab()
  tab.add_touch_screen()
  tab.resize(width, height)
  tab.visit("/#{fragment}")
  tab.set_frame_rate(20)
  tab
}

// A place in the window. It stays put, whatever is drawn or scrolled under it.
pub data Spot { x: F64, y: F64 }

pub fn Spot.plus(self, across: F64, down: F64) -> Spot { Spot { x: @x + across, y: @y + down } }

pub fn middle_of(tab: BrowserTab, target: Str) -> Spot {
  box = tab.bounding_box(target)
  Spot { x: box.x + box.width / 2.0, y: box.y + box.height / 2.0 }
}

const whole_page = css("html")

pub fn scrolled(tab: BrowserTab) -> F64 { -tab.bounding_box(whole_page).y }

// Scrolls the page as far as it takes, or as it can go, to bring the target's top to this height.
pub fn bring_to(tab: BrowserTab, target: Str, y: F64) {
  tab.scroll_by(css("h1"), 0.0, -scrolled(tab))
  tab.scroll_by(css("h1"), 0.0, tab.bounding_box(target).y - y)
}

pub fn touch(tab: BrowserTab, spot: Spot, finger: Int = 1) {
  tab.finger_down(whole_page, spot.x, spot.y + scrolled(tab), finger: finger)
}

pub fn move_finger(tab: BrowserTab, spot: Spot, finger: Int = 1) {
  tab.finger_move(whole_page, spot.x, spot.y + scrolled(tab), finger: finger)
}

// Slides a finger through these spots, and waits for the address to be written.
pub fn swipe_through(tab: BrowserTab, path: [Spot]) {
  touch(tab, path[0])
  for spot in path[1..] { move_finger(tab, spot) }
  tab.finger_up()
  wait(300ms)
}

// Lands two fingers in turn, and moves each away from the other by this share of the gap between
// them.
pub fn pinch(tab: BrowserTab, first: Spot, second: Spot, share: F64) {
  (across, down) = ((second.x - first.x) * share, (second.y - first.y) * share)
  touch(tab, first)
  touch(tab, second, finger: 2)
  move_finger(tab, first.plus(-across, -down))
  move_finger(tab, second.plus(across, down), finger: 2)
  tab.finger_up()
  tab.finger_up(finger: 2)
  wait(300ms)
}

// A link to 9:15, with an hour on the timeline, in a rhythm that the card wouldn't show unasked.
pub const picked = "8100000-3600000-pick.saucer.teapot.7946681"

// The span of the timeline, if nothing else in the address differs from `picked`.
pub fn span_if_still_picked(tab: BrowserTab) -> Int? {
  rest = try tab.address().strip_prefix("/#8100000-")
  (try rest.strip_suffix("-pick.saucer.teapot.7946681")).to_int()
}

pub type Hand = mouse | finger

pub fn press_at(tab: BrowserTab, spot: Spot, hand: Hand) {
  if hand == :finger {
    touch(tab, spot)
    tab.finger_up()
  } else {
    tab.point_at(whole_page, spot.x, spot.y + scrolled(tab))
    tab.pointer_down()
    tab.pointer_up()
  }
}

pub fn open_for(hand: Hand, fragment: Str) -> BrowserTab {
  if hand == :finger { open_on_phone(fragment) } else { open_link(fragment) }
}

// Presses twice where the target is at first.
pub fn press_twice(tab: BrowserTab, target: Str, hand: Hand, gap: Duration) {
  bring_to(tab, target, 400.0)
  spot = middle_of(tab, target)
  press_at(tab, spot, hand)
  wait(gap)
  press_at(tab, spot, hand)
}

pub fn scrub(tab: BrowserTab, seconds: Int) { tab.type("Time of evening", "{seconds}") }

pub fn clock_of(tab: BrowserTab) -> Text { tab.texts(role(:timer)).join("") }

// Picks the row of tonight's list that begins with these words.
pub fn pick_row(tab: BrowserTab, words: Str) {
  row = tab.texts(css("#tonight li")).find_where(it => it.starts_with(words)) else panic("no row")
  tab.click(css("#tonight li:nth-child({row + 1}) .sight"))
}

// Asks for "an eclipse", "a pour" or "a rhythm", and leaves the search running.
pub fn ask_for(tab: BrowserTab, sight: Str) {
  tab.click("a wish")
  tab.type("I wish for", sight)
  tab.click("Wish")
}

pub fn finish_search(tab: BrowserTab) {
  expect becomes_true(5s, () => tab.count(css(".verdict")) == 1)
}

// Opens a link, and waits for all the offers of a wish.
pub fn wish_at(fragment: Str, sight: Str) -> BrowserTab {
  tab = open_link(fragment)
  ask_for(tab, sight)
  finish_search(tab)
  tab
}

pub fn offers_of(tab: BrowserTab) -> List<Text> { tab.texts(css("#offers li")) }

// Previews the offer that begins with these words, as soon as the search has found it.
pub fn preview_offer(tab: BrowserTab, words: Str) {
  expect becomes_true(5s, () => offers_of(tab).any(it => it.starts_with(words)))
  row = offers_of(tab).find_where(it => it.starts_with(words)) else panic("no offer")
  tab.click(css("#offers li:nth-child({row + 1}) button"))
}

pub fn changes_in(address: Str) -> List<Text> {
  opened = link.parse(address.cut('#').1 else "") else panic("the link should read")
  parts = link.write(link.Link { time: 0, span: 0, plan: opened.plan }).split('-').list()
  parts[2..].map(part => "{part}")
}

pub fn card_of(tab: BrowserTab) -> List<Text> { tab.texts(css(".now h2, .now p")) }

// Where a dish is drawn, and how it's turned.
pub fn pose_of(tab: BrowserTab, dish: Str) -> Text {
  (tab.attribute(css("#crock-{dish}"), "transform") else "").cut_text(" scale").0
}
