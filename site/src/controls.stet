// The clock, and the controls that move it.
import icons { Icon }
import ./hand/slides
import ./lettering { Lettering }
import ./rules/clock { midnight, second }
import ./rules/lens { shortest_span }
import ./sound/listening
import ./state/arranging
import ./state/moment

pub view Controls() {
  live reading = clock.to_the_second(moment.time)

  <div class="controls">
    <p class="clock" role="timer"><Lettering words={@reading}/></p>
    <button class="felt-button play" on.click={moment.play_or_pause()}>
      if moment.is_playing {
        <Icon name={icons.pause}/> "Pause"
      } else {
        <Icon name={icons.play}/> "Play"
      }
    </button>
    <button
      class="felt-button"
      aria-pressed={moment.is_hurrying}
      on.click={moment.hurry_or_linger()}
    >
      <Icon name={icons.fast_forward}/>"Hurry"
    </button>
    <button class="felt-button" aria-pressed={listening.is_on} on.click={listening.switch()}>
      <Icon name={if listening.is_on { icons.volume_2 } else { icons.volume_x }}/>"Listen"
    </button>
    <ZoomSlider/>
  </div>
}

// Each notch of the slider zooms by the same factor.
const zoom_notches = 100
const zoom_a_notch = (F64(midnight) / F64(shortest_span)).ln() / F64(zoom_notches)

fn span_at(notch: Int) -> Int {
  (F64(midnight) / (F64(notch) * zoom_a_notch).exp()).round().to_int_clamped()
}

view ZoomSlider() {
  live notch = ((F64(midnight) / F64(moment.span)).ln() / zoom_a_notch).round().to_int_clamped()

  <div class="zoom">
    <button class="link" on.click={moment.zoom_to(midnight)}>"Whole evening"</button>
    <Slider
      aria-label="Zoom"
      max={zoom_notches}
      notch={@notch}
      on.slide={moment.zoom_to(span_at(value))}
    />
    <button class="link" on.click={moment.zoom_to(shortest_span)}>"One drop"</button>
  </div>
}

// A strip of the sky's colours, which always spans the whole evening.
pub view EveningSlider() {
  live seconds: Int = moment.time / second

  <div class="whole-evening">
    <Icon name={icons.sun}/>
    <time>{clock.to_the_minute(0)}</time>
    <Slider
      class="evening"
      aria-label="Time of evening"
      aria-valuetext={clock.to_the_second(@seconds * second)}
      max={midnight / second}
      notch={@seconds}
      on.slide={moment.go_to(value * second)}
    />
    <time>{clock.to_the_minute(midnight)}</time>
    <Icon name={icons.moon}/>
  </div>
}

// The browser sets a slider as soon as a finger lands on it, so that's held back until the finger
// turns out to be tapping or sliding.
view Slider(notch: Int, on.slide: Int, ...input) {
  var held_back: Int? = none
  live slide = slides.slide(on.set: catch_up())

  fn catch_up() {
    if @held_back.take() is some(wanted) { on.slide(wanted) }
  }

  fn finish() {
    @slide.end()
    @held_back = none
  }

  <input
    type="range"
    min="0"
    ...
    value={notch}
    on.pointerdown={
      @held_back = none
      @slide.begin(event)
    }
    on.pointermove={@slide.move(event)}
    on.pointerup={
      @slide.lift(event)
      finish()
    }
    // A scrolling finger's pointer is cancelled, but it can still set the slider until it lifts.
    on.touchend={finish()}
    on.touchcancel={finish()}
    on.input={if @slide.is_holding_back { @held_back = value } else { on.slide(value) }}
  />
}
