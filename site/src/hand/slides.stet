// Tells a tap or a slide, which sets a slider or scrubs the timeline, from a swipe that scrolls.
import ./doubles

// A browser decides whether a finger is scrolling once it has gone 15 pixels, and cancels its press
// if it is. Until then its moves come to the page, and a tap may wobble by a few.
const sliding_distance = 16.0
const wobble = 8.0

// What a press is taken for.
type Intent = undecided(x: F64, y: F64) | sliding | ignored

// These can scroll by swiping, which a mouse can't.
pub fn is_finger_or_pen(event: PointerEvent) -> Bool { event.touch or event.pen }

// Follows a press from `begin` to `end`, and passes on just the events that are meant to set a
// control. Those are all of a mouse's, a finger's once it's sliding, and the lift of a tap.
pub helper slide(on.set: PointerEvent) {
  // This is none between presses.
  var intent: Intent? = none

  pub live may_set = @intent is some(:undecided(_, _) | :sliding)
  pub live is_holding_back = @intent is some(:undecided(_, _) | :ignored)

  pub fn begin(event: PointerEvent) {
    @intent = intent_of(event)
    if @intent == :sliding { on.set(event) }
  }

  pub fn move(event: PointerEvent) {
    @intent = @intent?.after_move(event)
    if @intent == :sliding { on.set(event) }
  }

  pub fn lift(event: PointerEvent) {
    if @intent is some(intent) and intent.is_tap(event) { on.set(event) }
  }

  pub fn end() { @intent = none }
}

fn intent_of(press: PointerEvent) -> Intent {
  if doubles.is_second_of_double(press) { return :ignored }
  if is_finger_or_pen(press) { :undecided(press.client_x, press.client_y) } else { :sliding }
}

fn Intent.after_move(self, event: PointerEvent) -> Intent {
  :undecided(x, y) = self else return self
  (across, down) = ((event.client_x - x).abs(), (event.client_y - y).abs())
  if across >= sliding_distance and across > down { :sliding } else { self }
}

// Whether a finger that lifts here has made a tap, or a slide that was too short to tell.
fn Intent.is_tap(self, lift: PointerEvent) -> Bool {
  :undecided(x, y) = self else return false
  (lift.client_y - y).abs() <= max(wobble, (lift.client_x - x).abs())
}
