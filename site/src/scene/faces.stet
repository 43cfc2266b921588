// What shows on a dish as the evening goes by: its face, and how wet it is.
import ../rules/clock { minute, second }
import ../rules/dish { Dish }
import ../rules/kitchen { Kitchen, ladle_brim }
import ../state/moment
import ./motion

table Mood | eyes: Str                                 | mouth: Str {
  content  | "M-11-7 v4 M11-7 v4"                      | "M-6 5 q6 6 12 0"
  drowsy   | "M-16-5 h9 m-4 0 v2.5 M7-5 h9 m-4 0 v2.5" | "M-4 7 h8"
  asleep   | "M-16-5 q5 6 10 0 M6-5 q5 6 10 0"         | "M-2 8 h4"
  humming  | "M-16-3 q5-8 10 0 M6-3 q5-8 10 0"         | "M-7 4 q7 8 14 0"
  singing  | "M-16-3 q5-8 10 0 M6-3 q5-8 10 0"         | "M0 2 a4.5 5.5 0 1 0 .1 0"
  startled | "M-11-10 a4.5 5 0 1 0 .1 0 M11-10 a4.5 5 0 1 0 .1 0" | "M0 5 a3 3.5 0 1 0 .1 0"
}

fn mood_of(dish: Dish, kitchen: Kitchen, time: Int, is_in_rhythm: Bool) -> Mood {
  if time - kitchen.woken_at < minute { return :startled }
  if is_in_rhythm {
    return if motion.splash_age(kitchen, dish, time) is none { :humming } else { :singing }
  }

  drop = kitchen.swelling(dish) else return :asleep
  if drop.due - drop.since > 12 * second { :drowsy } else { :content }
}

table face_height(dish: Dish) -> Int {
  :colander       => 45
  :saucer         => 36
  :teapot or :mug => 47
  :plate          => 60
  :ladle          => 25
}

// These dry off one by one, from the last.
table beads(dish: Dish) -> [(Int, Int); 3] {
  :colander => [(-30, -77), (6, -79), (34, -76)]
  :saucer   => [(-41, -22), (43, -48), (-38, -50)]
  :teapot   => [(-32, -36), (33, -44), (24, -66)]
  :mug      => [(28, -30), (-29, -40), (29, -60)]
  :plate    => [(-17, -36), (22, -78), (-14, -82)]
  :ladle    => [(32, -30), (-24, -38), (24, -16)]
}

pub view Face(dish: Dish) {
  live is_in_rhythm = moment.rhythms.any(rhythm => rhythm.has(dish))
  live mood = mood_of(dish, moment.kitchen, moment.time, @is_in_rhythm)
  live drops = moment.kitchen.water.on(dish)

  <path
    id="face-{dish.name}"
    class="ink fine {@mood.name}"
    d="{@mood.eyes} {@mood.mouth}"
    transform="translate(0 {-face_height(dish)})"
  />
  for at, (x, y) in beads(dish) key at {
    if @drops * 3 > dish.drops * at { <circle class="bead" cx={x} cy={y} r={4.5 - F64(at)}/> }
  }
  if dish == :ladle {
    fullness = min(F64(@drops) / F64(ladle_brim), 1.0)
    <ellipse class="pool" cy={-48.0 - 7.0 * fullness} rx={46.0 * fullness} ry={8.0 * fullness}/>
  }
}
