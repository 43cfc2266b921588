// Picking up, moving and tilting the dishes in the picture.
import ../hand/button { DrawnButton }
import ../rules/dish { Dish }
import ../rules/rack { Peg, last_peg, steepest }
import ../rules/words
import ../state/arranging
import ../state/moment
import ./camera { Frame }
import ./geometry { Point, Pose }
import ./motion

// A dish in someone's hand. The plan doesn't change until it's put down.
data Carry { dish: Dish, pointer: Int, base: Point }

var carry: Carry? = none

// A dish that has been pressed but not yet moved is still standing in the rack.
pub fn is_lifted(dish: Dish) -> Bool {
  @carry is some(held) and held.dish == dish and held.base != home(dish)
}

fn home(dish: Dish) -> Point { geometry.peg_point(moment.rack.spot(dish).peg) }

pub fn pose_of(dish: Dish) -> Pose {
  pose = motion.pose(moment.kitchen, moment.rack, dish, moment.time)
  if @carry is some(held) and held.dish == dish { Pose { ..pose, base: held.base } } else { pose }
}

fn pick_up(dish: Dish, event: PointerEvent) {
  if event.button != 0 or @carry is not none or arranging.is_previewing { return }
  arranging.choose(dish)
  @carry = Carry { dish, pointer: event.id, base: home(dish) }
  moment.hold(:dish)
}

// `scale` is how many of the picture's units there are to a pixel.
pub fn carry_along(event: PointerEvent, scale: F64) {
  if edit @carry is some(held) and held.pointer == event.id {
    held.base += Point { x: event.dx, y: event.dy } * scale
  }
}

pub fn put_down(event: PointerEvent) {
  held = @carry else return
  if held.pointer != event.id { return }
  arranging.choose(held.dish)
  if geometry.peg_near(held.base) is some(peg) { arranging.move_to(peg, moment.time) }
  let_go()
}

pub fn let_go() {
  @carry = none
  moment.release(:dish)
}

fn press_key(dish: Dish, event: KeyEvent) {
  if event.alt or event.ctrl or event.meta { return }
  side = match event.key {
    "ArrowLeft" => -1
    "ArrowRight" => 1
    else => return
  }

  event.prevent_default()
  event.stop_propagation()
  arranging.choose(dish)
  if event.shift {
    arranging.move_to(moment.rack.spot(dish).peg + side, moment.time)
  } else {
    arranging.tilt_by(side, moment.time)
  }
}

const grip_middle = -50.0

// The part of the picture that a dish is picked up by.
pub view Grip(dish: Dish, frame: Frame) {
  // A close-up always shows the chosen dish's lip, and Tab passes over those that it leaves out.
  live is_in_view =
    dish == arranging.chosen or frame.has(pose_of(dish).place(Point { y: grip_middle }))

  <ellipse
    id="grip-{dish.name}"
    class="grip"
    class.fixed={arranging.is_previewing}
    cy={grip_middle}
    rx="66"
    ry="64"
    transform={pose_of(dish).transform()}
    tabindex={if @is_in_view { 0 } else { -1 }}
    role="button"
    aria-label={words.stance(moment.rack, dish)}
    on.pointerdown={pick_up(dish, event)}
    // A pointer is followed past the edge only by what hears its moves. They bubble up to the
    // picture, which carries the dish along.
    on.pointermove={}
    // This stops the page scrolling, as Chromium ignores `touch-action` on a part of a drawing.
    on.touchmove={if @carry is not none { event.prevent_default() }}
    // A preview's dishes can't be dragged, so a finger that lands on one may be scrolling.
    on.click={if arranging.is_previewing { arranging.choose(dish) }}
    on.keydown.enter={arranging.choose(dish)}
    on.keydown={press_key(dish, event)}
  />
}

pub view Guides() {
  if @carry is some(held) and is_lifted(held.dish) {
    for peg in 0..=last_peg {
      <PegMark peg={peg} is_nearest={geometry.peg_near(held.base) == peg}/>
    }
  } else {
    <TiltButton side={-1} word="left"/>
    <TiltButton side={1} word="right"/>
  }
}

view PegMark(peg: Peg, is_nearest: Bool) {
  live at = geometry.peg_point(peg)

  <ellipse class="peg" class.nearest={is_nearest} cx={@at.x} cy={@at.y + 4.0} rx="52" ry="13"/>
}

view TiltButton(side: Int, word: Str) {
  live at = home(arranging.chosen) + Point { x: 72.0 * F64(side), y: 30.0 }

  <DrawnButton
    class="tilt pen-{arranging.chosen.name}"
    transform="translate({@at.x} {@at.y}) scale({side} 1)"
    aria-label="Tilt the {arranging.chosen.name} {word}"
    aria-disabled={
      arranging.is_previewing or moment.rack.spot(arranging.chosen).tilt == side * steepest
    }
    data-tip="Tilt the {arranging.chosen.name} {word}"
    on.press={arranging.tilt_by(side, moment.time)}
  >
    <circle class="reach" cy="8" r="36"/>
    <circle class="face" r="17"/>
    <path class="ink fine" d="M-9-4 C-2-11 8-7 7 7 M1 2 L7 8 L12 1"/>
  </DrawnButton>
}
