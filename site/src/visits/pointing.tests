// Steps that press, swipe and pinch at a point of the window, by finger or by mouse.
import test_tabs { BrowserTab, css, wait }

// This stays put, whatever is drawn or scrolled under it.
pub data WindowPoint { x: F64, y: F64 }

pub fn WindowPoint.plus(self, across: F64, down: F64) -> WindowPoint {
  WindowPoint { x: @x + across, y: @y + down }
}

pub fn corner_of(tab: BrowserTab, target: Str) -> WindowPoint {
  box = tab.bounding_box(target)
  WindowPoint { x: box.x, y: box.y }
}

pub fn middle_of(tab: BrowserTab, target: Str) -> WindowPoint {
  box = tab.bounding_box(target)
  WindowPoint { x: box.x + box.width / 2.0, y: box.y + box.height / 2.0 }
}

const whole_page = css("html")

pub fn scrolled(tab: BrowserTab) -> F64 { -tab.bounding_box(whole_page).y }

// Scrolls the page as far as it takes, or as it can go, to bring the target's top to this height.
pub fn bring_to(tab: BrowserTab, target: Str, y: F64) {
  tab.scroll_by(css("h1"), 0.0, -scrolled(tab))
  tab.scroll_by(css("h1"), 0.0, tab.bounding_box(target).y - y)
}

fn touch(tab: BrowserTab, point: WindowPoint, finger: Int = 1) {
  tab.finger_down(whole_page, point.x, point.y + scrolled(tab), finger: finger)
}

fn move_finger(tab: BrowserTab, point: WindowPoint, finger: Int = 1) {
  tab.finger_move(whole_page, point.x, point.y + scrolled(tab), finger: finger)
}

// Slides a finger through these points, lifts it after any rest, and waits for the address to be
// written.
pub fn swipe_through(tab: BrowserTab, path: [WindowPoint], rest: Duration? = none) {
  touch(tab, path[0])
  for point in path[1..] { move_finger(tab, point) }
  if rest is some(time) { wait(time) }
  tab.finger_up()
  wait(300ms)
}

// Lands two fingers in turn, and moves each away from the other by this share of the gap between
// them.
pub fn pinch(tab: BrowserTab, first: WindowPoint, second: WindowPoint, share: F64) {
  (across, down) = ((second.x - first.x) * share, (second.y - first.y) * share)
  touch(tab, first)
  touch(tab, second, finger: 2)
  move_finger(tab, first.plus(-across, -down))
  move_finger(tab, second.plus(across, down), finger: 2)
  tab.finger_up()
  tab.finger_up(finger: 2)
  wait(300ms)
}

fn point_mouse(tab: BrowserTab, point: WindowPoint) {
  tab.point_at(whole_page, point.x, point.y + scrolled(tab))
}

pub fn drag_mouse(tab: BrowserTab, from: WindowPoint, to: WindowPoint) {
  point_mouse(tab, from)
  tab.pointer_down()
  point_mouse(tab, to)
  tab.pointer_up()
}

pub type Hand = mouse | finger

pub fn press_at(tab: BrowserTab, point: WindowPoint, hand: Hand) {
  if hand == :finger {
    touch(tab, point)
    tab.finger_up()
  } else {
    point_mouse(tab, point)
    tab.pointer_down()
    tab.pointer_up()
  }
}

// Presses twice where the target is at first.
pub fn press_twice(tab: BrowserTab, target: Str, hand: Hand, gap: Duration) {
  bring_to(tab, target, 400.0)
  point = middle_of(tab, target)
  press_at(tab, point, hand)
  wait(gap)
  press_at(tab, point, hand)
}
