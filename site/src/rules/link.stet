// A moment of an evening, written so that it fits in an address.
//
// In "7400000-60000-7380000.123478145443", the first two numbers are the time and the timeline's
// span. Each change follows, as its time and then a digit for each dish's peg and for each one's
// tilt. Then may come the chosen dish and the pick, as in "-dish.ladle-pick.teapot.plate.1863".
import ./clock { Time }
import ./dish { Dish, dish_count, first_chosen }
import ./plan { Change, Plan }
import ./rack { Peg, Rack, Spot, Tilt, steepest }
import ./rhythm { RhythmId }

pub data Link {
  time: Time,
  span: Time,
  plan: Plan,
  chosen: Dish = first_chosen,
  pick: RhythmId? = none,
}

pub fn write(link: Link) -> Text {
  var text = "{link.time}-{link.span}"
  for change in link.plan.changes {
    text += "-{change.at}."
    for dish in Dish.all { text += "{change.rack.spot(dish).peg}" }
    for dish in Dish.all { text += "{change.rack.spot(dish).tilt + steepest}" }
  }

  if link.chosen != first_chosen { text += "-dish.{link.chosen.name}" }
  if link.pick is some(pick) {
    text += "-pick.{pick.quick.name}.{pick.slow.name}.{pick.start}"
  }

  text
}

pub fn parse(text: Str) -> Link? {
  claim never panics
  claim terminates

  (unpicked, pick) = text.cut_text("-pick.")
  (numbers, dish) = unpicked.cut_text("-dish.")
  parts = numbers.split('-').list()
  if parts.size < 2 { return none }
  var plan = Plan(), previous = -1
  for part in parts[2..] {
    change = try parse_change(part)
    if change.at <= previous { return none }
    previous = change.at
    plan = plan.changed(change.at, change.rack)
  }

  var link = Link { time: try parse_time(parts[0]), span: try parse_time(parts[1]), plan }
  if dish is some(name) { link.chosen = try Dish.from_name(name) }
  if pick is some(id) { link.pick = try parse_pick(id) }
  link
}

fn parse_pick(text: Str) -> RhythmId? {
  [quick, slow, start] = text.split('.').list() else return none
  RhythmId {
    quick: try Dish.from_name(quick),
    slow: try Dish.from_name(slow),
    start: try parse_time(start),
  }
}

fn parse_time(text: Str) -> Time? { Time.of(try text.to_int()) }

fn parse_change(text: Str) -> Change? {
  (time, some(digits)) = text.cut('.') else return none
  if digits.size != 2 * dish_count { return none }
  var spots = [Spot { peg: 0, tilt: 0 }; dish_count]
  for at in 0..dish_count {
    peg = Int(try digits[at].to_digit(10))
    tilt = Int(try digits[dish_count + at].to_digit(10)) - steepest
    spots[at] = Spot { peg: try Peg.of(peg), tilt: try Tilt.of(tilt) }
  }

  Change { at: try parse_time(time), rack: try Rack.from_spots(spots) }
}
