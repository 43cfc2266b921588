// The moment that's on show. All that's drawn follows from its time and the plan.
import ../rules/almanac { Entry }
import ../rules/clock { hour, midnight, minute, second }
import ../rules/lens as lenses { Lens }
import ../sound/listening
import ./arranging
import ./screen

// The page opens on the colander and the saucer going three against two.
const opening_time = 123 * minute + 10 * second

const hurried_speed = 240.0

pub var lens = lenses.centred(opening_time, if screen.is_phone { hour } else { midnight })
pub var is_playing = not Window.matches_media("(prefers-reduced-motion: reduce)")
pub var is_hurrying = false

// Time stands still while anything is being dragged.
pub type Drag = timeline | dish

var drags = Set<Drag>()

// How far the moment has moved by itself, in all.
var played = 0

// Going to a sight can change the pick without moving the moment.
var sights_visited = 0

pub live time = @lens.time
pub live span = @lens.span
pub live kitchen = arranging.evening.at(@time)
pub live rack = arranging.shown_plan.rack_at(@time)
pub live rhythms = arranging.rhythms.filter(rhythm => rhythm.is_playing_at(@time))
pub live closeness = lenses.closeness(@span)
pub live speed = if @is_hurrying { hurried_speed } else { 1.0 - 0.75 * @closeness }

// This changes whenever the person chooses what to look at, and not as the evening plays.
pub live choice = (@time - @played, @span, @sights_visited, arranging.chosen)

pub live headliner = almanac.headliner(arranging.entries, arranging.pick, @time)
pub live next_entry = almanac.next_after(arranging.entries, @time)

// Every move of the moment comes through here, so that leaving a picked rhythm ends the pick.
fn look_through(moved: Lens) {
  @lens = moved
  if arranging.pick is some(pick) and not pick.is_playing_at(@time) { arranging.set_pick(none) }
}

pub fn go_to(time: Int) { look_through(lenses.centred(time, @span)) }
pub fn scrub_to(time: Int) { look_through(@lens.scrubbed_to(time)) }
pub fn zoom_to(span: Int) { look_through(@lens.zoomed_to(span)) }
pub fn zoom_by(factor: F64) { zoom_to((F64(@span) / factor).round().to_int_clamped()) }
pub fn hold(drag: Drag) { @drags.add(drag) }
pub fn release(drag: Drag) { @drags.swap_remove(drag) }

// Goes to watch something, from close enough to see its drips.
pub fn visit(entry: Entry) {
  look_through(lenses.centred(entry.arrival(), if entry.is_rare() { 20 * second } else { minute }))
  arranging.set_pick(if entry.sight is :rhythm(rhythm) { rhythm } else { none })
  @sights_visited += 1
  @is_hurrying = false
  @is_playing = entry.sight is not :change
}

pub fn play_or_pause() {
  if @is_playing { pause() } else { play() }
}

pub fn hurry_or_linger() {
  @is_hurrying = not @is_hurrying
  play()
}

fn play() {
  if @time == midnight { go_to(0) }
  @is_playing = true
}

pub fn pause() {
  @is_playing = false
  @is_hurrying = false
}

pub fn pause_at(time: Int, span: Int) {
  look_through(lenses.centred(time, span))
  pause()
}

fn play_for(elapsed: Int) {
  before = @time
  look_through(@lens.played_for(elapsed))
  @played += @time - before
  if not @is_hurrying { listening.hear(before, @time, @speed) }
}

task pass_time {
  run while @is_playing and @drags.is_empty()

  var last_frame = await Window.next_frame()
  var owed = 0.0
  while @time < midnight {
    frame = await Window.next_frame()

    // A hidden tab gets no frames, so a long gap counts as a short one.
    owed += min(frame - last_frame, 250.0) * @speed
    last_frame = frame
    play_for(owed.floor().to_int_clamped())
    owed -= owed.floor()
  }

  pause()
}
