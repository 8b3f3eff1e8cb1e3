// Turns the zero crossings of a ringing wire into a pitch, or says why they can't be trusted.
import ./sweep { Band, Pitch, highest_overtone, millihertz_per_hz }
import ./timer { ticks_per_ms, ticks_per_second }

// Crossings are timed for this long. It's a whole number of mains cycles at both 50 and 60 Hz, so
// hum moves the first and last crossings by nearly the same amount.
pub const gate_ticks = 100 * ticks_per_ms

// Ticks since the gate opened.
pub type GateTime = Int where 0 <= it <= gate_ticks

// A rising crossing and the falling one that followed it.
pub data Pulse { rise: GateTime, fall: GateTime }

// The middle of the pulse, in half ticks. Hum moves a pulse's two edges in opposite directions, so
// its middle hardly moves.
fn Pulse.middle(self) -> Int { @rise + @fall }

// It's 100 for perfectly even cycles, and 0 for the most uneven ones that are accepted.
pub type Quality = Int where 0 <= it <= 100

pub data Note { pitch: Pitch, quality: Quality }

pub type Rejection =
  | silent
  | unsteady
  | faded
  | sagging(rough_pitch: Pitch)  // It reads low, but is close enough to tell a wire's modes apart.
  | hum
  | overtone
  | too_low
  | too_high
  | overrun

pub table describe(reason: Rejection) -> Str {
  :silent               => "no signal"
  :unsteady             => "inconsistent periods"
  :faded or :sagging(_) => "note too short"
  :hum                  => "only mains hum"
  :overtone             => "ringing on an overtone"
  :too_low              => "pitch below range"
  :too_high             => "pitch above range"
  :overrun              => "too many crossings"
}

// Even 50 Hz hum has this many pulses in a gate.
const min_pulses = 4

// A pulse may be this far from where a steady note would put it, as a percentage of a period.
const max_wander_percent = 5

// How faint a pattern is taken for an overtone's. One that repeats every two or three periods may
// change them by one part in `parts`.
pub table Scrutiny | parts: Int {
  usual            | 100
  close            | 200
  closest          | 300
}

// A note's pitch may fall by this much from the start of a gate to its end. Fading that makes a
// note read 1 Hz low gives at least twice that, which leaves room for noise.
const max_sag_millihertz = 600

// The time from the first pulse to the last, in half ticks.
fn span(pulses: [Pulse]) -> Int { pulses[pulses.size - 1].middle() - pulses[0].middle() }

// How far a pulse is from its place in an even series, on a scale where one period is the span.
fn wander(pulses: [Pulse], index: Size) -> Int {
  ((pulses[index].middle() - pulses[0].middle()) * (pulses.size - 1) - index * span(pulses)).abs()
}

fn worst_wander(pulses: [Pulse]) -> Int {
  claim result >= 0 and every index in 0..pulses.size { drift(pulses, index).abs() <= result }
  claim result == 0 or any index in 0..pulses.size { drift(pulses, index).abs() == result }

  var worst = 0
  for index in 0..pulses.size { worst = max(worst, wander(pulses, index)) }

  worst
}

// A steady note misses up to a period and a half at each end of the gate, since only whole pulses
// count.
fn fills_gate(pulses: [Pulse]) -> Bool {
  periods = pulses.size - 1
  span(pulses) * (periods + 4) >= 2 * gate_ticks * periods
}

// Whether one kind of edge comes early and late in a pattern that repeats every `length` periods.
// Averaging over the gate shows a pattern that's far weaker than the noise on one edge.
fn has_pattern(pulses: [Pulse], length: Int, scrutiny: Scrutiny, edge: fn(Pulse) -> Int) -> Bool {
  require length == 2 or length == 3
  claim every shortest: Size {
    if is_regular(pulses, edge, shortest, scrutiny) { not result }
  }

  periods = (pulses.size - 1) / length * length
  total = edge(pulses[periods]) - edge(pulses[0])
  for phase in 0..length {
    var share = 0
    for index in phase..periods by length { share += edge(pulses[index + 1]) - edge(pulses[index]) }
    if (share * length - total).abs() * scrutiny.parts > total { return true }
  }

  false
}

// A faint fundamental under a loud overtone shows as a pattern in the overtone's edges. Depending
// on its phase, it may move only the rising edges or only the falling ones.
fn is_overtone(pulses: [Pulse], scrutiny: Scrutiny) -> Bool {
  for length in 2..=highest_overtone {
    if has_pattern(pulses, length, scrutiny, pulse => pulse.rise) { return true }
    if has_pattern(pulses, length, scrutiny, pulse => pulse.fall) { return true }
  }

  false
}

// A fading note takes ever longer to pass the comparator's threshold, so its pitch seems low, and
// falls through the gate. Only the fall can be seen. It's taken from the parabola that best fits
// all of the pulses' times, in which hum and noise average out.
fn is_sagging(pulses: [Pulse]) -> Bool {
  claim result == sags(pulses)

  periods = pulses.size - 1
  var bend = 0
  for index, pulse in pulses {
    // These weights give 0 for any even series.
    bend += (periods * (periods - 1) - 6 * index * (periods - index)) * pulse.middle()
  }

  // Over 100 ms, the pitch falls by close to 600 * bend / (size * size * span) hertz.
  600 * millihertz_per_hz * bend > max_sag_millihertz * pulses.size * pulses.size * span(pulses)
}

fn is_mains(millihertz: Int) -> Bool { 45_000 <= millihertz <= 65_000 }

// The terms of the claims below. Times are in half ticks.
spec fn between(pulses: [Pulse], from: Int, to: Int) -> Int {
  if 0 <= from <= to < pulses.size {
    pulses[to].rise + pulses[to].fall - pulses[from].rise - pulses[from].fall
  } else {
    0
  }
}

spec fn total_time(pulses: [Pulse]) -> Int { between(pulses, 0, pulses.size - 1) }

spec fn drift(pulses: [Pulse], index: Int) -> Int {
  between(pulses, 0, index) * (pulses.size - 1) - index * total_time(pulses)
}

// Whether every pulse is within 5% of a period of its place.
spec fn is_steady(pulses: [Pulse]) -> Bool {
  total_time(pulses) > 0
    and every index in 0..pulses.size { drift(pulses, index).abs() * 20 <= total_time(pulses) }
}

// Whether the period that ends at this pulse is within a tenth of the average period.
spec fn is_near_average(pulses: [Pulse], index: Int) -> Bool {
  (between(pulses, index - 1, index) * (pulses.size - 1) - total_time(pulses)).abs() * 10
    <= total_time(pulses)
}

// Whether a pitch is the number of periods over their time, to the nearest millihertz. A second is
// 8,000,000 half ticks.
spec fn is_rate_of(millihertz: Int, pulses: [Pulse]) -> Bool {
  error = millihertz * total_time(pulses) - (pulses.size - 1) * 8_000_000 * 1000
  total_time(pulses) > 0 and 2 * error.abs() <= total_time(pulses)
}

// The sum of the pulses' times, weighted by the discrete Chebyshev polynomial of degree 2. For a
// whole gate of n pulses, that's about n^5 / 60 times the fitted growth from one period to the
// next.
spec fn bend_of(pulses: [Pulse], periods: Int) -> Int {
  last = pulses.last() else return 0
  index = pulses.size - 1
  weight = periods * (periods - 1) - 6 * index * (periods - index)
  bend_of(pulses[..index], periods) + weight * (last.rise + last.fall)
}

// Whether the fitted pitch falls by more than 0.06 cycles a gate, which is 0.6 Hz.
spec fn sags(pulses: [Pulse]) -> Bool {
  1000 * bend_of(pulses, pulses.size - 1) > pulses.size * pulses.size * total_time(pulses)
}

// Whether these pulses are evidence of this note. They're even, they last for nearly all of the
// gate's 100 ms, they don't sag, and their rate is its pitch.
pub spec fn Note.is_heard_in(self, pulses: [Pulse]) -> Bool {
  is_rate_of(@pitch, pulses)
    and is_steady(pulses)
    and total_time(pulses) >= 2 * 360_000
    and not sags(pulses)
}

// Whether the time from each edge to the next of its kind is at most 1% over `shortest`, or 0.5%
// under closer scrutiny. This limits the spread from the shortest period to the longest, while
// `Scrutiny.parts` limits a pattern's distance from the average period, which is at most two thirds
// of that spread. So a spread of 1 in 200 is within even the closest limit, of 1 in 300.
spec fn is_regular(
  pulses: [Pulse],
  edge: fn(Pulse) -> Int,
  shortest: Int,
  scrutiny: Scrutiny,
) -> Bool {
  longest = shortest + if scrutiny == :usual { shortest / 100 } else { shortest / 200 }
  every index in 0..pulses.size - 1 {
    shortest <= edge(pulses[index + 1]) - edge(pulses[index]) <= longest
  }
}

// Whether these pulses are steady, miss at most three periods of the gate, and come at a rate
// that's in the band.
spec fn is_full_note(pulses: [Pulse], band: Band) -> Bool {
  periods = pulses.size - 1
  is_steady(pulses)
    and total_time(pulses) * (periods + 3) >= 2 * 400_000 * periods
    and band.low * total_time(pulses)
      <= periods * 8_000_000 * 1000
      <= band.high * total_time(pulses)
}

// Measures one gate's pulses, or fails with a Rejection. Uneven pulses are never dropped or
// repaired, since a guess could miscount the periods.
pub fn measure(pulses: [Pulse], band: Band, scrutiny: Scrutiny) -> Note {
  claim if succeeds { band.has(result.pitch) and result.is_heard_in(pulses) }

  // No period is so long or so short that it could hide a missed pulse or a spurious one.
  claim if succeeds {
    every index in 1..pulses.size { is_near_average(pulses, index) }
  }

  // Mains hum is never heard as a note. No period of one is over 3 ms, and hum's are over 16.
  claim if succeeds {
    every index in 1..pulses.size { between(pulses, index - 1, index) <= 2 * 12_000 }
  }

  // Even pulses are never called inconsistent.
  claim if fails Rejection.unsteady { not is_steady(pulses) }

  // A note is refused for sagging only if it sags, and is otherwise good.
  claim if fails Rejection.sagging(pitch) {
    sags(pulses) and is_steady(pulses) and is_rate_of(pitch, pulses) and band.has(pitch)
  }

  // A good note is always read, unless it sags or is taken for an overtone. It's never taken for
  // one if its periods are within 1% of each other, or 0.5% under closer scrutiny.
  claim if is_full_note(pulses, band) {
    succeeds or fails Rejection.sagging(_) or fails Rejection.overtone
  }

  claim every shortest: Size {
    if is_regular(pulses, pulse => pulse.rise, shortest, scrutiny)
        and is_regular(pulses, pulse => pulse.fall, shortest, scrutiny) {
      never fails Rejection.overtone
    }
  }

  if pulses.size < min_pulses { fail Rejection.silent }

  half_ticks = span(pulses)
  worst = worst_wander(pulses)
  allowed = half_ticks * max_wander_percent
  if half_ticks <= 0 or worst * 100 > allowed { fail Rejection.unsteady }
  if not fills_gate(pulses) { fail Rejection.faded }

  periods = pulses.size - 1
  pitch = (periods * 2 * ticks_per_second * millihertz_per_hz + half_ticks / 2) / half_ticks
  if is_mains(pitch) { fail Rejection.hum }
  if pitch < band.low { fail Rejection.too_low }
  prove half_ticks <= 20_001 * periods  // The average period is at most that of 400 Hz.

  // Only a note in the band gets closer scrutiny, since the reader waits for an overtone to fade.
  is_too_high = pitch > band.high
  if is_overtone(pulses, if is_too_high { :usual } else { scrutiny }) { fail Rejection.overtone }
  if is_too_high { fail Rejection.too_high }
  if is_sagging(pulses) { fail Rejection.sagging(pitch) }

  Note { pitch, quality: (allowed - worst * 100) * 100 / allowed }
}
