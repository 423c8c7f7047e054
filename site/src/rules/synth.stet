// Turns a Sound into samples. Each note has two reeds that are tuned a little apart, and the
// beating between them is what makes it sound like an accordion.
import math { tau }
import ./bellows { Sound }
import ./note { Pitch }

// How quickly a reed starts and stops, and how quickly the loudness follows the pressure, as time
// constants in seconds. A sudden change in any of them would click.
const attack = 0.012
const release = 0.010
const swell = 0.020

// The time that a finger is off its button between two notes that are the same.
const lift = 0.035

const inaudible = 0.001

// A free reed chops the air into pulses, and is open for this share of each swing.
const pulse_width = 0.27

// `step` is the share of a swing that passes in one sample.
data Reed { step: F64, phase: F64 = 0.0 }

fn Reed.next(edit self) -> F64 {
  @phase = fraction(@phase + @step)
  sawtooth(@phase, @step) - 0.7 * sawtooth(fraction(@phase + pulse_width), @step)
}

fn fraction(x: F64) -> F64 { x - x.floor() }

// The jump is rounded off over two samples, or its overtones would fold back as whistles.
fn sawtooth(phase: F64, step: F64) -> F64 {
  just_after = max(1.0 - phase / step, 0.0)
  just_before = max(1.0 - (1.0 - phase) / step, 0.0)
  2.0 * phase - 1.0 + just_after * just_after - just_before * just_before
}

data Voice {
  pitch: Pitch,
  in_tune: Reed,
  sharp: Reed,
  is_blown: Bool = true,
  level: F64 = 0.0,
  lifted_for: F64 = 0.0,
}

fn Voice.new(pitch: Pitch, rate: F64) -> Voice {
  hertz = 440.0 * 2.0.pow(F64(pitch - 69) / 12.0)

  // Tuners make high notes beat faster than low ones. This is 2.5 beats a second at A4.
  beats = 0.12 * hertz.sqrt()
  Voice {
    pitch,
    in_tune: Reed { step: hertz / rate },
    sharp: Reed { step: (hertz + beats) / rate },
  }
}

fn Voice.next(edit self, rate: F64) -> F64 {
  @lifted_for = max(@lifted_for - 1.0 / rate, 0.0)
  if @is_blown and @lifted_for == 0.0 {
    @level += (1.0 - @level) / (attack * rate)
  } else {
    @level -= @level / (release * rate)
  }

  @level * (@in_tune.next() + 0.55 * @sharp.next())
}

// `rate` is the number of samples in a second, and the two pressures run from 0 to 1.
pub type Synth {
  rate: F64,
  voices: List<Voice> = [],
  wanted_pressure: F64 = 0.0,
  pressure: F64 = 0.0,
  muffled: F64 = 0.0,
}

pub fn Synth.new(rate: F64) -> Synth { Synth { rate } }

pub fn Synth.play(edit self, sound: Sound) {
  for edit voice in @voices { voice.is_blown = sound.pitches.has(voice.pitch) }
  for pitch in sound.pitches {
    if not @voices.any(voice => voice.pitch == pitch) { @voices.push(Voice(pitch, @rate)) }
  }

  // Air that goes through the valve alone mustn't swell a note that's dying away.
  if not sound.pitches.is_empty() { @wanted_pressure = F64(sound.pressure) / 100.0 }
}

// Puts a gap in the notes that are sounding now. Any that start afterward don't wait for it.
pub fn Synth.strike_again(edit self) {
  for edit voice in @voices { voice.lifted_for = lift }
}

pub fn Synth.fill(edit self, edit block: [F32]) {
  for edit sample in block { sample = F32(@next()) }
  @voices.retain(voice => voice.is_blown or voice.level > inaudible)
}

fn Synth.next(edit self) -> F64 {
  if @voices.is_empty() { return 0.0 }
  @pressure += (@wanted_pressure - @pressure) / (swell * @rate)
  var mix = 0.0
  for edit voice in @voices { mix += voice.next(@rate) }

  // A reed that's blown harder is brighter as well as louder.
  cutoff = tau * (1100.0 + 3200.0 * @pressure)
  @muffled += (mix - @muffled) * cutoff / (cutoff + @rate)

  // tanh leaves ordinary playing alone, and keeps a fistful of buttons from clipping.
  (0.24 * @pressure * @muffled).tanh()
}
