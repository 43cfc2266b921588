// The water in the picture: swelling, falling, splashing and lying in the tray.
import ../rules/dish { Dish }
import ../state/arranging
import ../state/moment
import ./geometry { Point, Pose, tray_floor }
import ./motion { Splash, ripe_drop, ripe_radius }

fn translate(point: Point) -> Text { "translate({point.x.to_fixed(1)} {point.y.to_fixed(1)})" }

pub view Drips(dish: Dish, pose: Pose) {
  live lip = geometry.lip(dish, pose, moment.rack.spot(dish).tilt)

  <g id="drips-{dish.name}" class="pen-{dish.name}">
    if motion.ripeness(moment.kitchen, dish, moment.time) is some(ripeness) {
      <HangingDrop lip={@lip} ripeness={ripeness}/>
    }
    if motion.falling_drop(moment.kitchen, moment.rack, dish, moment.time) is some(point) {
      <g class="falling" transform={translate(point)}>
        <path class="drop" d="M0-18 C2-11 8.5-6 8.5 0 A8.5 8.5 0 0 1-8.5 0 C-8.5-6-2-11 0-18Z"/>
        <Glints/>
      </g>
    }
    if motion.splash(moment.kitchen, arranging.shown_plan, dish, moment.time) is some(splash) {
      <SplashMarks splash={splash}/>
    }
    if motion.stream_strength(moment.kitchen, arranging.shown_plan, dish, moment.time)
        is some(strength) {
      <Stream dish={dish} pose={pose} strength={strength}/>
    }
  </g>
}

// A bead that fattens, and then sags on a narrowing neck.
view HangingDrop(lip: Point, ripeness: F64) {
  live radius = 1.5 + (ripe_radius - 1.5) * ripeness.sqrt()
  live sag = ripe_drop * (0.4 * ripeness + 0.6 * ripeness.powi(5))
  live neck = @radius * (1.0 - 1.25 * ripeness.powi(3))
  live root = 7.0 - 2.5 * ripeness

  <g class="swelling" transform={translate(lip)}>
    <path
      class="drop"
      d={
        "M{@root} 0 C{@neck} {@sag * 0.3} {@radius} {@sag * 0.6} {@radius} {@sag}"
          + " A{@radius} {@radius} 0 0 1 {-@radius} {@sag}"
          + " C{-@radius} {@sag * 0.6} {-@neck} {@sag * 0.3} {-@root} 0"
      }
    />
    <g
      class="bulb"
      transform="translate(0 {@sag.to_fixed(2)}) scale({(@radius / ripe_radius).to_fixed(2)})"
    >
      <Glints/>
    </g>
  </g>
}

// A drop reflects the window on one side and its own dish on the other.
view Glints() {
  <path class="glint" d="M-5-1 Q-5 3-2 4.8"/>
  <path class="glint tinted" d="M5 0 Q5 2 3.8 3.5"/>
}

view SplashMarks(splash: Splash) {
  live reach = 10.0 + 24.0 * splash.age.sqrt()

  <g class="splash" transform={translate(splash.at)} opacity={1.0 - splash.age * splash.age}>
    <ellipse rx={@reach * 0.8} ry={@reach * 0.17}/>
    for degrees in [-58, -22, 20, 56] {
      <path d="M0 {-@reach} v{10.0 - 9.0 * splash.age}" transform="rotate({degrees})"/>
    }
  </g>
}

view Stream(dish: Dish, pose: Pose, strength: F64) {
  live rim = geometry.right_rim(dish)
  live from = pose.place(Point { x: @rim.0.copysign(pose.degrees), y: @rim.1 })
  live crest = @from + Point { x: 30.0.copysign(pose.degrees) }
  live to = geometry.landing(@crest, moment.rack.spot(dish), moment.rack, moment.kitchen.water)
  live arc = "M{@from.x} {@from.y} Q{@crest.x} {@crest.y} {@to.x} {@to.y}"
  live age = motion.stream_splash_age(moment.kitchen, dish, moment.time)

  <path class="stream-edge" d={@arc} stroke-width={18.0 * strength}/>
  <path class="stream" d={@arc} stroke-width={13.0 * strength}/>
  <SplashMarks splash={Splash { at: @to, age: @age }}/>
}

pub view TrayWater() {
  live surface = geometry.tray_surface(moment.kitchen.water).round()
  live outline = "M293 {@surface}" + " q16.5-3 33 0 t33 0".repeat(12) + " L1080 {tray_floor} H298Z"

  <path id="tray-water" d={@outline}/>
  <path class="streaks" d={@outline}/>
}
