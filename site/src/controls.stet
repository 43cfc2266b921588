// The clock, and the controls that move it.
import icons { Icon }
import ./lettering { Lettering }
import ./rules/clock { midnight, second }
import ./state/moment

pub view Controls() {
  live reading = clock.to_the_second(moment.time)

  <div class="controls">
    <p class="clock" role="timer"><Lettering words={@reading}/></p>
    <button class="felt-button play" on.click={moment.play_or_pause()}>
      if moment.is_playing {
        <Icon name={icons.pause}/> "Pause"
      } else {
        <Icon name={icons.play}/> "Play"
      }
    </button>
    <button
      class="felt-button"
      aria-pressed={moment.is_hurrying}
      on.click={moment.hurry_or_linger()}
    >
      <Icon name={icons.fast_forward}/>"Hurry"
    </button>
  </div>
}

// A strip of the sky's colours, which always spans the whole evening.
pub view EveningSlider() {
  live seconds: Int = moment.time / second

  <input
    class="evening"
    type="range"
    aria-label="Time of evening"
    aria-valuetext={clock.to_the_second(@seconds * second)}
    min="0"
    max={midnight / second}
    value={@seconds}
    on.input={moment.go_to(value * second)}
  />
}
