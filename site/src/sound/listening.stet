// Whether the sound is on, and the playing of whatever time passes over.
import widgets/toasts
import ../state/arranging
import ./score
import ./speaker { Speaker }

// Scheduling a little ahead keeps the start of a plink from being clipped.
const lead_seconds = 0.02

pub var is_on = false

pub fn switch() {
  if @is_on {
    @is_on = false
  } else if Speaker.switch_on() {
    @is_on = true
  } else {
    toasts.show("This browser can’t play the plinks.")
  }
}

pub fn hear(from: Int, to: Int, speed: F64) {
  if not @is_on { return }
  for plink in score.plinks(arranging.evening, arranging.rhythms, from, to) {
    Speaker.play(plink, lead_seconds + F64(plink.at - from) / 1_000.0 / speed)
  }
}
