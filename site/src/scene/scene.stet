// The picture of the kitchen.
import ../rules/clock { minute }
import ../rules/dish { Dish }
import ../state/moment
import ./crockery { Crock, WireRack }
import ./drops { Drips, TrayWater }
import ./geometry
import ./handling { Grip, Guides, pose_of }
import ./room { Room }

pub view Scene() {
  live minutes = moment.time / minute
  live frame = "0 0 {geometry.width} {geometry.height}"

  <div class="scene">
    <svg class="drawing" viewBox={@frame} aria-hidden="true"><Room minutes={@minutes}/></svg>
    <svg class="drawing" viewBox={@frame} aria-hidden="true">
      <TrayWater/>
      <WireRack/>
      for dish in Dish.all {
        <g id="crock-{dish.name}" transform={pose_of(dish).transform()}><Crock dish={dish}/></g>
      }
    </svg>
    <svg
      id="rack"
      class="drawing"
      viewBox={@frame}
      role="group"
      aria-label="The dish rack"
      on.pointermove={handling.carry_along(event, geometry.width / event.width)}
      on.pointerup={handling.put_down(event)}
      on.pointercancel={handling.let_go()}
      on.keydown.escape={handling.let_go()}
    >
      for dish in Dish.all {
        if not handling.is_lifted(dish) { <Drips dish={dish} pose={pose_of(dish)}/> }
        <Grip dish={dish}/>
      }
      <Guides/>
    </svg>
  </div>
}
