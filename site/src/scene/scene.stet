// The picture of the kitchen.
import ../rules/dish { Dish }
import ../rules/rack { Rack }
import ./crockery { Crock, WireRack }
import ./geometry

pub view Scene() {
  <div class="scene">
    <svg class="drawing" viewBox="0 0 {geometry.width} {geometry.height}" aria-hidden="true">
      <WireRack/>
      for dish in Dish.all {
        <g id="crock-{dish.name}" transform={geometry.pose_on(Rack().spot(dish)).transform()}>
          <Crock dish={dish}/>
        </g>
      }
    </svg>
  </div>
}
