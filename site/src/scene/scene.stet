// The picture of the kitchen.
import ../rules/clock { minute }
import ../rules/dish { Dish }
import ../state/moment
import ./crockery { Crock, WireRack }
import ./drops { Drips, TrayWater }
import ./geometry { Pose }
import ./motion
import ./room { Room }

fn pose_of(dish: Dish) -> Pose { motion.pose(moment.kitchen, moment.rack, dish, moment.time) }

pub view Scene() {
  live minutes = moment.time / minute
  live frame = "0 0 {geometry.width} {geometry.height}"

  <div class="scene">
    <svg class="drawing" viewBox={@frame} aria-hidden="true"><Room minutes={@minutes}/></svg>
    <svg class="drawing" viewBox={@frame} aria-hidden="true">
      <TrayWater/>
      <WireRack/>
      for dish in Dish.all {
        <g id="crock-{dish.name}" transform={pose_of(dish).transform()}><Crock dish={dish}/></g>
      }
    </svg>
    <svg id="rack" class="drawing" viewBox={@frame} role="group" aria-label="The dish rack">
      for dish in Dish.all { <Drips dish={dish} pose={pose_of(dish)}/> }
    </svg>
  </div>
}
