// Tells what a press of the mouse or a finger is meant to do.
import browser

// How soon and how near the second press of a double comes, in milliseconds and pixels.
const double_time = 750.0
const double_reach = 30.0

data Click { x: F64, y: F64, time: F64 }

// The latest click that may have left something else under the pointer, as an eraser's does.
var first_click: Click? = none

var ignores_click = false

pub fn ignore_double_of(click: PointerEvent) {
  // A click that a key made has no count, and no place.
  if click.click_count == 0 { return }
  @first_click = Click { x: click.client_x, y: click.client_y, time: click.time_stamp }
}

pub fn is_second_of_double(press: PointerEvent) -> Bool {
  first = @first_click else return false
  press.time_stamp - first.time <= double_time
    and (press.client_x - first.x).hypot(press.client_y - first.y) <= double_reach
}

// This hears every mousedown on the page, which a tap sends too. Preventing one leaves the focus.
pub fn begin_click(press: PointerEvent) {
  @ignores_click = is_second_of_double(press)
  if @ignores_click { press.prevent_default() }
}

// The second click may land on anything, so it's stopped before any handler hears it.
task stop_second_clicks {
  document.on_click(click => {
    if not @ignores_click or click.detail == 0 { return }
    click.prevent_default()
    click.stop_propagation()
  }, capture: true)
}

// A browser decides whether a finger is scrolling once it has gone 15 pixels, and cancels its press
// if it is. Until then its moves come to the page, and a tap may wobble by a few.
const sliding_distance = 16.0
const wobble = 8.0

// What a press on the timeline or a slider is taken for.
pub type Intent = undecided(x: F64, y: F64) | sliding | ignored

pub fn intent_of(press: PointerEvent) -> Intent {
  if is_second_of_double(press) { return :ignored }
  if press.touch or press.pen { :undecided(press.client_x, press.client_y) } else { :sliding }
}

pub fn Intent.after_move(self, event: PointerEvent) -> Intent {
  :undecided(x, y) = self else return self
  (across, down) = ((event.client_x - x).abs(), (event.client_y - y).abs())
  if across >= sliding_distance and across > down { :sliding } else { self }
}

// Whether a finger that lifts here has made a tap, or a slide that was too short to tell.
pub fn Intent.is_tap(self, lift: PointerEvent) -> Bool {
  :undecided(x, y) = self else return false
  (lift.client_y - y).abs() <= max(wobble, (lift.client_x - x).abs())
}

// For a press on one of the timeline's buttons. If the timeline followed a mouse or a pen, it would
// get the click too. A finger's click goes to whatever is under it.
pub fn keep_the_click(press: PointerEvent) {
  if not press.touch { press.stop_propagation() }
}
