// The dishes' voices.
import browser
import ../rules/dish { Dish }
import ./score { Plink }

pub port Speaker {
  // A browser allows sound only after a click or a key press, so call this in the handler of one.
  switch_on() -> Bool
  play(plink: Plink, delay_seconds: F64)
}

// Each dish's note in hertz, the ratio of its overtone, and how many seconds it rings for. The
// notes make a chord of C with a sixth and a ninth, so any that land together sound well.
table voice(dish: Dish) -> (F64, F64, F64) {
  :colander => (784.0, 2.76, 0.5)
  :saucer   => (1_318.5, 2.32, 0.45)
  :teapot   => (261.6, 2.0, 0.6)
  :mug      => (440.0, 3.0, 0.35)
  :plate    => (523.3, 2.4, 0.7)
  :ladle    => (1_174.7, 4.1, 1.3)
}

var audio: AudioContext? = none

pub data BrowserSpeaker {}

pub BrowserSpeaker is Speaker {
  fn switch_on(self) -> Bool { open_audio() }
  fn play(self, plink: Plink, delay_seconds: F64) { schedule(plink, delay_seconds) }
}

fn open_audio() -> Bool {
  if @audio is none and window.supports("AudioContext") { @audio = AudioContext() }
  @audio is not none
}

fn schedule(plink: Plink, delay_seconds: F64) {
  context = @audio else return
  side = StereoPannerNode(context, pan: F64(plink.peg - 4) * 0.17)
  side.connect(context.destination)
  start = context.current_time + delay_seconds
  for tone in tones(plink) { ring(context, side, start, tone) }
}

// A sine wave that slides from one pitch to another as it dies away.
data Tone { from: F64, to: F64, volume: F64, seconds: F64, after: F64 = 0.0 }

fn tones(plink: Plink) -> List<Tone> {
  (pitch, overtone, seconds) = voice(plink.dish)
  volume = if plink.is_hushed { 0.03 } else { 0.12 }
  ping = Tone {
    from: pitch * overtone,
    to: pitch * overtone,
    volume: volume / 3.0,
    seconds: seconds / 3.0,
  }

  match plink.noise {
    :on_dish => [Tone { from: pitch, to: pitch, volume, seconds: seconds * 1.5 }, ping]
    // A drop traps a bubble in water, whose note rises.
    :in_tray => [Tone { from: pitch * 0.6, to: pitch, volume, seconds }, ping]
    :pour => List.filled_by(40, bubble)
  }
}

fn bubble(number: Size) -> Tone {
  pitch = 240.0 + F64(number * 373 % 700)
  Tone {
    from: pitch * 0.5,
    to: pitch,
    volume: 0.18 - F64(number) * 0.004,
    seconds: 0.25,
    after: F64(number) * 0.05,
  }
}

fn ring(context: AudioContext, output: AudioNode, start: F64, tone: Tone) {
  at = start + tone.after
  wave = OscillatorNode(context)
  wave.frequency.set_value_at_time(tone.from, at)
  wave.frequency.exponential_ramp_to_value_at_time(tone.to, at + 0.035)
  volume = GainNode(context, gain: 0.0)
  volume.gain.set_value_at_time(0.0, at)
  volume.gain.linear_ramp_to_value_at_time(tone.volume, at + 0.004)
  volume.gain.exponential_ramp_to_value_at_time(0.0002, at + tone.seconds)
  wave.connect(volume)
  volume.connect(output)
  wave.start(at)
  wave.stop(at + tone.seconds)
}
