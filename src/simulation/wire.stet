// The physics of a simulated wire. It's a set of damped resonators that the coil really drives, so
// a sweep that misses the wire's pitch leaves it nearly still.
import math { tau }

pub const samples_per_second = 100_000

const sample_seconds = 1.0 / F64(samples_per_second)

// A sine wave that may fade, kept as a complex number that turns once in each cycle.
pub type Oscillator { re: F64 = 0.0, im: F64 = 0.0, turn_re: F64 = 0.0, turn_im: F64 = 0.0 }

pub fn Oscillator.silent() -> Oscillator { Oscillator {} }

pub fn Oscillator.steady(hz: F64, level: F64) -> Oscillator {
  var oscillator = Oscillator { re: level }
  oscillator.tune(hz, F64.infinity())
  oscillator
}

// Keeps the level and the phase. The level then falls by a factor of e in each `decay_seconds`.
pub fn Oscillator.tune(edit self, hz: F64, decay_seconds: F64) {
  angle = tau * hz * sample_seconds
  retained = (-sample_seconds / decay_seconds).exp()
  @turn_re = retained * angle.cos()
  @turn_im = retained * angle.sin()
}

// Moves on by one sample, in which it's given this push, and returns its value.
pub inline fn Oscillator.step(edit self, push: F64 = 0.0) -> F64 {
  (@re, @im) = (@re * @turn_re - @im * @turn_im + push, @re * @turn_im + @im * @turn_re)
  @im
}

// What the next `step` will return. A push takes one more sample to show.
inline fn Oscillator.upcoming(self) -> F64 { @re * @turn_im + @im * @turn_re }

// A fading wave would otherwise end in subnormal floats, which are very slow.
pub fn Oscillator.stop_if_faint(edit self) {
  if @re.abs() + @im.abs() < 1.0e-9 { (@re, @im) = (0.0, 0.0) }
}

// How a wire and its cable behave. Levels are in millivolts at the comparator.
pub data Voice {
  signal_mv: Millivolts = 30.0,  // the fundamental's peak, after 10 ms of drive at its pitch
  decay_ms: DecayMs = 500.0,
  second_overtone: Coupling = 0.05,  // how strongly it's plucked, where the fundamental is 1
  third_overtone: Coupling = 0.1,
  hum_mv: Millivolts = 2.0,
  noise_mv: Millivolts = 0.2,
}

pub type Millivolts = F64 where 0.0 <= it <= 1000.0
pub type DecayMs = F64 where 1.0 <= it <= 60_000.0
pub type Coupling = F64 where 0.0 <= it <= 4.0

// The pickup doesn't pass anything higher.
const pickup_limit_hz = 20_000.0

type Mode { oscillator: Oscillator = Oscillator {}, gain: F64 = 0.0 }

// The fundamental and two overtones.
pub type Wire { modes: [Mode; 3] = [Mode {}; 3] }

pub fn Wire.at_rest(pitch_hz: F64, voice: Voice) -> Wire {
  // At resonance, a drive of amplitude 1 adds half the gain to the level in each sample.
  gain = 2.0 * voice.signal_mv * sample_seconds / 0.010
  couplings: [F64; 3] = [1.0, voice.second_overtone, voice.third_overtone]
  var wire = Wire {}
  for index, edit mode in wire.modes {
    multiple = F64(index + 1)
    if not (0.0 < pitch_hz * multiple <= pickup_limit_hz) { continue }
    mode.oscillator.tune(pitch_hz * multiple, voice.decay_ms / 1000.0 / multiple)
    mode.gain = gain * couplings[index]
  }

  wire
}

// Moves on by one sample under the coil's force, from -1 to 1, and returns the pickup's millivolts.
pub inline fn Wire.step(edit self, force: F64) -> F64 {
  var before = 0.0, now = 0.0, after = 0.0
  for edit mode in @modes {
    before += mode.oscillator.im
    now += mode.oscillator.step(force * mode.gain)
    after += mode.oscillator.upcoming()
  }

  crest(before, now, after) else now
}

// If `now` is the sample nearest to a crest or a trough, returns the height of the sine wave
// through these three samples. A real comparator sees every crest. One that saw only the samples
// would miss those of a faint note in a steady rhythm, which sounds like a much lower note.
inline fn crest(before: F64, now: F64, after: F64) -> F64? {
  if not (before.abs() <= now.abs() and after.abs() < now.abs()) { return none }
  cosine = (before + after) / (2.0 * now)  // of the angle from one sample to the next
  sine_squared = 1.0 - cosine * cosine
  if sine_squared <= 0.0 { return none }  // The wave is flat, to within rounding.
  slope = (after - before) / (2.0 * now)
  now * (1.0 + slope * slope / sine_squared).sqrt()
}

pub fn Wire.fundamental(self) -> Oscillator { @modes[0].oscillator }

pub fn Wire.stop_if_faint(edit self) {
  for edit mode in @modes { mode.oscillator.stop_if_faint() }
}
