// The picture of the kitchen, in three layers: the room, the crockery and whatever moves.
import ../rules/almanac { fanfare }
import ../rules/clock { minute }
import ../rules/dish { Dish }
import ../state/arranging
import ../state/moment
import ../state/screen
import ../timeline/doodles { Doodle }
import ./camera
import ./crockery { Crock, WireRack }
import ./drops { Drips, TrayWater }
import ./faces { Face }
import ./geometry { Point }
import ./handling { Grip, Guides, pose_of }
import ./room { Room }

live wide_frame = if screen.is_phone { camera.just_the_rack } else { camera.whole_room }
live frame = @wide_frame.closed_in(chosen_drop(), moment.closeness)

fn chosen_drop() -> Point {
  spot = moment.rack.spot(arranging.chosen)
  geometry.lip(arranging.chosen, geometry.pose_on(spot), spot.tilt) + Point { y: 12.0 }
}

pub view Scene() {
  live minutes = moment.time / minute

  <div class="scene" style.aspect-ratio="{@wide_frame.width} / {@wide_frame.height}">
    <svg class="drawing" viewBox={@frame.view_box()} aria-hidden="true">
      <Room minutes={@minutes}/>
    </svg>
    <svg class="drawing" viewBox={@frame.view_box()} aria-hidden="true">
      <TrayWater/>
      <WireRack/>
      for dish in Dish.all {
        <g id="crock-{dish.name}" transform={pose_of(dish).transform()}><Crock dish={dish}/></g>
      }
    </svg>
    <MovingLayer/>
    if moment.speed < 1.0 {
      <p class="caption">"A drop on the {arranging.chosen.name}, in slow motion"</p>
    }
  </div>
}

view MovingLayer() {
  <svg
    id="rack"
    class="drawing"
    viewBox={@frame.view_box()}
    role="group"
    aria-label="The dish rack"
    on.pointermove={handling.carry_along(event, @frame.width / event.width)}
    on.pointerup={handling.put_down(event)}
    on.pointercancel={handling.let_go()}
    on.keydown.escape={handling.let_go()}
  >
    for dish in Dish.all {
      <g transform={pose_of(dish).transform()}><Face dish={dish}/></g>
      if not handling.is_lifted(dish) { <Drips dish={dish} pose={pose_of(dish)}/> }
    }
    if moment.headliner is some(entry) and entry.sight is :eclipse { <Eclipse at={entry.at}/> }
    for dish in Dish.all { <Grip dish={dish} frame={@frame}/> }
    if moment.closeness < 0.3 { <Guides/> }
  </svg>
}

// A doodle on the window, which is brightest as the six drops land.
view Eclipse(at: Int) {
  live nearness = 1.0 - F64((moment.time - at).abs()) / F64(fanfare)

  <g
    id="eclipse"
    opacity={min(@nearness * 2.0, 1.0)}
    transform="translate({max(240.0, @wide_frame.x + 56.0)} 74) rotate({(moment.time - at) / 60}) scale({1.4 + 1.4 * @nearness.powi(3)})"
  >
    <circle r="20" style.fill="var(--paper)"/>
    <Doodle sight={:eclipse}/>
  </g>
}
