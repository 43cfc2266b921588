// The moment that's on show. All that's drawn follows from its time and the plan.
import ../rules/almanac { Entry }
import ../rules/clock { hour, midnight, minute, second }
import ../rules/lens as lenses
import ../sound/listening
import ./arranging
import ./screen

// The page opens on the colander and the saucer going three against two.
const opening_time = 123 * minute + 10 * second

const hurried_speed = 240.0

pub var lens = lenses.centred(opening_time, if screen.is_phone { hour } else { midnight })
pub var is_playing = not Window.matches_media("(prefers-reduced-motion: reduce)")
pub var is_hurrying = false

// Time stands still while anything is being dragged.
pub type Drag = timeline | dish

var drags = Set<Drag>()

// How far the moment has moved by itself, in all.
var played = 0

pub live time = @lens.time
pub live span = @lens.span
pub live kitchen = arranging.evening.at(@time)
pub live rack = arranging.plan.rack_at(@time)
pub live rhythms = arranging.rhythms.filter(rhythm => rhythm.is_playing_at(@time))
pub live closeness = lenses.closeness(@span)
pub live speed = if @is_hurrying { hurried_speed } else { 1.0 - 0.75 * @closeness }

// This changes whenever the person moves the moment or zooms, and not as the evening plays.
pub live choice = (@time - @played, @span)

// The most remarkable thing that's going on. Among rhythms, that's the newest.
pub live headliner = arranging.entries.first_where(
  entry => entry.is_rare() and entry.is_on_at(@time)
) else arranging.entries.last_where(entry => entry.sight is :rhythm(_) and entry.is_on_at(@time))

pub live next_entry = almanac.next_after(arranging.entries, @time)

pub fn go_to(time: Int) { @lens = lenses.centred(time, @span) }
pub fn scrub_to(time: Int) { @lens = @lens.scrubbed_to(time) }
pub fn zoom_to(span: Int) { @lens = @lens.zoomed_to(span) }
pub fn zoom_by(factor: F64) { zoom_to((F64(@span) / factor).round().to_int_clamped()) }
pub fn hold(drag: Drag) { @drags.add(drag) }
pub fn release(drag: Drag) { @drags.swap_remove(drag) }

// Goes to watch something, from close enough to see its drips.
pub fn visit(entry: Entry) {
  @lens = lenses.centred(entry.arrival(), if entry.is_rare() { 20 * second } else { minute })
  @is_hurrying = false
  @is_playing = entry.sight is not :change
}

pub fn play_or_pause() {
  if @is_playing { pause() } else { play() }
}

pub fn hurry_or_linger() {
  @is_hurrying = not @is_hurrying
  play()
}

fn play() {
  if @time == midnight { go_to(0) }
  @is_playing = true
}

pub fn pause() {
  @is_playing = false
  @is_hurrying = false
}

pub fn pause_at(time: Int, span: Int) {
  @lens = lenses.centred(time, span)
  pause()
}

fn play_for(elapsed: Int) {
  before = @time
  @lens = @lens.played_for(elapsed)
  @played += @time - before
  if not @is_hurrying { listening.hear(before, @time, @speed) }
}

task pass_time {
  run while @is_playing and @drags.is_empty()

  var last_frame = await Window.next_frame()
  var owed = 0.0
  while @time < midnight {
    frame = await Window.next_frame()

    // A hidden tab gets no frames, so a long gap counts as a short one.
    owed += min(frame - last_frame, 250.0) * @speed
    last_frame = frame
    play_for(owed.floor().to_int_clamped())
    owed -= owed.floor()
  }

  pause()
}
