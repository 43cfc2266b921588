// The moment that's on show. All that's drawn follows from its time and the plan.
import ../rules/clock { Time, midnight, minute, second }
import ./arranging

// The page opens on the colander and the saucer going three against two.
const opening_time = 123 * minute + 10 * second

const hurried_speed = 240.0

pub var time: Time = opening_time
pub var is_playing = not Window.matches_media("(prefers-reduced-motion: reduce)")
pub var is_hurrying = false

pub live kitchen = arranging.evening.at(@time)
pub live rack = arranging.plan.rack_at(@time)
pub live speed = if @is_hurrying { hurried_speed } else { 1.0 }

pub fn go_to(time: Int) { @time = clock.within_evening(time) }

pub fn play_or_pause() {
  if @is_playing { pause() } else { play() }
}

pub fn hurry_or_linger() {
  @is_hurrying = not @is_hurrying
  play()
}

fn play() {
  if @time == midnight { go_to(0) }
  @is_playing = true
}

pub fn pause() {
  @is_playing = false
  @is_hurrying = false
}

task pass_time {
  run while @is_playing

  var last_frame = await Window.next_frame()
  var owed = 0.0
  while @time < midnight {
    frame = await Window.next_frame()

    // A hidden tab gets no frames, so a long gap counts as a short one.
    owed += min(frame - last_frame, 250.0) * @speed
    last_frame = frame
    go_to(@time + owed.floor().to_int_clamped())
    owed -= owed.floor()
  }

  pause()
}
