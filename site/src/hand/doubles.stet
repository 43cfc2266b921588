// Ignores the second press of a double, where the first may have left something else under it.
import browser

// How soon and how near the second press of a double comes, in milliseconds and pixels.
const double_time = 750.0
const double_reach = 30.0

data Click { x: F64, y: F64, time: F64 }

// The latest click that may have left something else under the pointer, as an eraser's does.
var first_click: Click? = none

var ignores_click = false

pub fn ignore_double_of(click: PointerEvent) {
  // A click that a key made has no count, and no place.
  if click.click_count == 0 { return }
  @first_click = Click { x: click.client_x, y: click.client_y, time: click.time_stamp }
}

pub fn is_second_of_double(press: PointerEvent) -> Bool {
  first = @first_click else return false
  press.time_stamp - first.time <= double_time
    and (press.client_x - first.x).hypot(press.client_y - first.y) <= double_reach
}

// This hears every mousedown on the page, which a tap sends too. Preventing one leaves the focus.
pub fn begin_click(press: PointerEvent) {
  @ignores_click = is_second_of_double(press)
  if @ignores_click { press.prevent_default() }
}

// The second click may land on anything, so it's stopped before any handler hears it.
task stop_second_clicks {
  document.on_click(click => {
    if not @ignores_click or click.detail == 0 { return }
    click.prevent_default()
    click.stop_propagation()
  }, capture: true)
}
