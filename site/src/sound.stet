// The sounds, which are all made from plain tones. Each is short and stops by itself.
import browser

// Muting fades the sound over this many seconds, since a dead stop would click.
const fade_time = 0.03

pub var is_on = true

var audio: AudioContext? = none

// Every tone since the sound was last turned on goes out through this.
var outlet: GainNode? = none

// A browser allows sound only once this has been called for a click or a key press.
pub fn wake() {
  if @audio is none and window.supports("AudioContext") { @audio = AudioContext() }
}

// An outlet that's been shut is never used again, so the tones that were cut off can't come back.
pub fn toggle() {
  @is_on = not @is_on
  shut = @outlet.take() else return
  now = shut.context.current_time
  shut.gain.set_value_at_time(1, now)
  shut.gain.linear_ramp_to_value_at_time(0, now + fade_time)
}

fn open_outlet(context: AudioContext) -> GainNode {
  if @outlet is some(open) { return open }
  made = GainNode(context)
  made.connect(context.destination)
  @outlet = made
  made
}

// Times are in seconds. The pitch slides between two frequencies, and `pan` runs from -1 on the
// left to 1 on the right.
data Tone {
  wave: OscillatorType = :triangle,
  pitch: (F64, F64),
  volume: F64,
  pan: F64 = 0.0,
  delay: F64 = 0.0,
  attack: F64 = 0.006,
  length: F64,
}

// The honeyguide's guiding call is a dry rattle, like a shaken box of matches.
pub fn chatter(distance: F64, pan: F64) {
  for i in 0..10 {
    pitch = 3900.0 + F64(Random.below(700))
    play(Tone {
      pitch: (pitch, pitch * 0.6),
      volume: 1.6 / (12.0 + distance),
      pan,
      delay: F64(i) * 0.078,
      length: 0.05,
    })
  }
}

// Yao honey hunters in Mozambique call the bird with a trill and then a grunt.
pub fn call() {
  for i in 0..13 {
    play(Tone { pitch: (330.0, 290.0), volume: 0.2, delay: F64(i) * 0.04, length: 0.036 })
  }

  play(Tone { pitch: (200.0, 300.0), volume: 0.25, delay: 0.6, attack: 0.05, length: 0.25 })
}

// Each swell of the hum overlaps the next.
pub fn hum(distance: F64, pan: F64) {
  if distance > 28.0 { return }
  for pitch in [(218.0, 231.0), (236.0, 224.0), (245.0, 249.0)] {
    play(Tone {
      wave: :sawtooth,
      pitch,
      volume: 0.012 * (1.0 - distance / 28.0),
      pan,
      attack: 1.8,
      length: 4.0,
    })
  }
}

pub fn chime(pitches: [F64]) {
  for i, pitch in pitches {
    play(Tone {
      wave: :sine,
      pitch: (pitch, pitch),
      volume: 0.08,
      delay: F64(i) * 0.13,
      length: 0.5,
    })
  }
}

fn play(tone: Tone) {
  if not @is_on { return }
  context = @audio else return
  start = context.current_time + tone.delay
  source = OscillatorNode(context, type: tone.wave)
  source.frequency.set_value_at_time(tone.pitch.0, start)
  source.frequency.linear_ramp_to_value_at_time(tone.pitch.1, start + tone.length)

  envelope = GainNode(context, gain: 0)
  envelope.gain.set_value_at_time(0, start)
  envelope.gain.linear_ramp_to_value_at_time(tone.volume, start + tone.attack)
  envelope.gain.linear_ramp_to_value_at_time(0, start + tone.length)

  panner = StereoPannerNode(context, pan: tone.pan)
  source.connect(envelope)
  envelope.connect(panner)
  panner.connect(open_outlet(context))
  source.start(start)
  source.stop(start + tone.length)
}
