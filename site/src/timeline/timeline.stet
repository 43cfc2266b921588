// The timeline under the rack, which is dragged to choose a moment.
import extra/gestures
import ../hand/button { DrawnButton }
import ../hand/slides
import ../lettering { Strokes }
import ../rules/clock { midnight }
import ../rules/dish { Dish }
import ../scene/crockery { Crock }
import ../state/arranging
import ../state/moment
import ../state/screen
import ./doodles { Doodles, PlumbLines }
import ./paper { Paper, height, lane, ribbons_foot, ribbons_top }
import ./ribbons { Ribbons }

// This is the page's width less its padding, so that a unit is about a pixel.
live width = F64(max(screen.page_width, 300) - 32)
live sheet = Paper(moment.lens, @width)

var pointers = gestures.Pointers.new()
live slide = slides.slide(on.set: scrub(value))

// The finger whose press is on its way up from a dish's name or a doodle.
var finger_on_a_button: Int? = none

fn x_on_sheet(event: PointerEvent) -> F64 { event.x * @width / event.width }
fn scrub(event: PointerEvent) { moment.scrub_to(@sheet.time_at(x_on_sheet(event))) }

// A press on a dish's name or a doodle never scrubs. The timeline mustn't hear of a mouse's or a
// pen's at all, since it would follow that pointer and take its click.
fn leave_to_its_button(event: PointerEvent) {
  if event.touch { @finger_on_a_button = event.id } else { event.stop_propagation() }
}

fn press(event: PointerEvent) {
  is_on_the_paper =
    @finger_on_a_button.take() != event.id and x_on_sheet(event) >= @sheet.left - 6.0
  if event.button != 0 { return }

  // Every finger is followed, wherever it lands, since another may join it in a pinch.
  @pointers.press(event)
  is_pinch = @pointers.count() > 1

  // Once there's a pinch, no finger scrubs until the last has lifted.
  if is_on_the_paper and not is_pinch { @slide.begin(event) } else { @slide.end() }
  if is_pinch or @slide.may_set { moment.hold(:timeline) }
}

fn drag(event: PointerEvent) {
  motion = @pointers.move(event) else return
  if motion.pointer_count > 1 { moment.zoom_by(motion.scale) }
  @slide.move(event)
}

fn lift(event: PointerEvent) {
  @pointers.lift(event)
  @slide.lift(event)
  finish_gesture()
}

fn finish_gesture() {
  if @pointers.count() > 0 { return }
  @slide.end()
  moment.release(:timeline)
}

fn turn_wheel(event: PointerEvent) {
  // Once there's no further to zoom out, the wheel scrolls the page again.
  if moment.span == midnight and event.dy > event.dx.abs() and not event.ctrl { return }
  event.prevent_default()
  if event.dx.abs() > event.dy.abs() {
    moment.scrub_to(moment.time + @sheet.length(event.dx))
  } else {
    moment.zoom_by(gestures.wheel(event, always_zooms: true).scale)
  }
}

pub view Timeline() {
  <svg
    id="timeline"
    class="drawing"
    viewBox="0 0 {@width} {height}"
    role="group"
    aria-label="Timeline, with a ribbon for each dish"
    on.pointerdown={press(event)}
    on.pointermove={drag(event)}
    on.pointerup={lift(event)}
    on.pointercancel={
      @pointers.cancel(event)
      finish_gesture()
    }
    // Without this, a browser gives a finger near the top edge to the nearest control above.
    on.mousedown={}
    on.wheel={turn_wheel(event)}
  >
    <clipPath id="sheet">
      <rect x={@sheet.left} width={@sheet.right - @sheet.left} height={height}/>
    </clipPath>
    <Ticks/>
    for dish in Dish.all { <Name dish={dish}/> }

    // These go beneath the braids, which a run of them would blot out.
    <PlumbLines paper={@sheet}/>
    <g clip-path="url(#sheet)"><Ribbons paper={@sheet}/></g>
    <Doodles paper={@sheet} on.press_down={leave_to_its_button(value)}/>
    <g id="playhead" transform="translate({@sheet.x(moment.time).round()})">
      <path class="ink fine" d="M0 {ribbons_top - 4.0} V{ribbons_foot} l-7 9 h14 l-7-9"/>
    </g>
  </svg>
}

view Ticks() {
  for tick in @sheet.ticks() {
    <g class="tick" transform="translate({@sheet.x(tick.time).to_fixed(1)})">
      <path d="M0 {ribbons_top} V{ribbons_foot + 2.0}"/>
      <text y="224">{tick.label}</text>
    </g>
  }
}

// Choosing a dish by its name works even when the picture is too close to show it.
view Name(dish: Dish) {
  <DrawnButton
    class="name pen-{dish.name}"
    transform="translate(0 {lane(dish)})"
    aria-label="Choose the {dish.name}"
    on.pointerdown={leave_to_its_button(event)}
    on.press={arranging.choose(dish)}
  >
    <rect
      class.chosen={arranging.chosen == dish}
      y="-14"
      width={@sheet.left - 3.0}
      height="28"
      rx="9"
    />
    <g transform="translate(16 10) scale(0.18)"><Crock dish={dish}/></g>
    if @sheet.has_room_for_names() {
      <g class="letters" transform="translate(35 5) scale(0.78)"><Strokes words={dish.name}/></g>
    }
  </DrawnButton>
}
