// Chooses the frequencies with which the coil plucks a wire.

pub const millihertz_per_hz = 1000

// The pitches that the board can pluck and time, which is the usual range of a wire readout.
pub const lowest_hz = 400
pub const highest_hz = 6000

// A wire's pitch, in millihertz.
pub type Pitch = Int where lowest_hz * millihertz_per_hz <= it <= highest_hz * millihertz_per_hz

pub data Band { low: Pitch, high: Pitch } where low <= high

pub fn Band.has(self, millihertz: Int) -> Bool { @low <= millihertz <= @high }

// The reader guards against overtones up to this multiple of a wire's pitch.
pub const highest_overtone = 3

// A narrow sweep reaches this far to each side of the last good pitch.
const narrow_percent = 3

// `steps` is the number of tones that a sweep takes to cross its band.
pub table Kind | steps: Int {
  narrow       | 24
  full         | 120
}

// Only a note inside `band` is accepted after the sweep.
pub data Sweep { kind: Kind, band: Band }

pub fn full(range: Band) -> Sweep { Sweep { kind: :full, band: range } }

pub fn narrow(range: Band, last_pitch: Pitch) -> Sweep {
  require range.has(last_pitch)

  // It includes the last pitch, and never leaves the gauge's range.
  claim result.kind == :narrow and result.band.has(last_pitch)
  claim range.has(result.band.low) and range.has(result.band.high)

  margin = last_pitch * narrow_percent / 100
  low = max(last_pitch - margin, range.low)
  high = min(last_pitch + margin, range.high)
  Sweep { kind: :narrow, band: Band { low, high } }
}

// Whether one of the tones is at this frequency, or less than `step` above it.
spec fn passes(tones: [Int], millihertz: Int, step: Int) -> Bool {
  any tone in tones { millihertz <= tone < millihertz + step }
}

// Whether the tones pass every frequency in this fraction of the band.
spec fn crosses(tones: [Int], band: Band, divisor: Int, step: Int) -> Bool {
  divisor > 0 and every millihertz in band.low / divisor..=band.high / divisor {
    passes(tones, millihertz, step)
  }
}

// Whether the tones pass every pitch in the band, and a half and a third of each, at the pace that
// crosses the band in this many steps.
pub spec fn covers(tones: [Int], band: Band, steps: Int) -> Bool {
  steps > 0 and every divisor in 1..=3 {
    crosses(tones, band, divisor, (band.high - band.low) / steps + 1)
  }
}

// Returns the tones to play in turn, in millihertz.
//
// A slack wire may have only an overtone in the band, and would ring with a clean, wrong note if
// nothing else were plucked. So the sweep goes on through a half and a third of the band, to wake
// that wire's fundamental too. It runs downward, so that overtones start to fade first, and it
// never passes a frequency twice, since a second pluck can cancel the first.
pub fn Sweep.tones(self) -> List<Int> {
  claim covers(result, @band, if @kind == :full { 120 } else { 24 })

  @band.tones(1, @step())
}

// The distance from each tone to the next. The smaller it is, the harder a wire is plucked.
fn Sweep.step(self) -> Int { max((@band.high - @band.low).ceil_div(@kind.steps), 1) }

// Whether the tones come within an 800th of a pitch of its half and its third, and stay well below
// the pitch itself.
pub spec fn probes_below(tones: [Int], pitch: Pitch) -> Bool {
  passes(tones, pitch / 2, pitch / 800 + 2)
    and passes(tones, pitch / 3, pitch / 800 + 2)
    and every tone in tones { tone * 100 < pitch * 52 }
}

// The tones that check a pitch. They lie around a half and a third of it, so they wake a
// fundamental and leave a note at that pitch alone. They pluck harder than the sweeps before them,
// since a pluck that was no harder could just cancel what those left ringing.
pub fn undertones(range: Band, pitch: Pitch) -> List<Int> {
  require range.has(pitch)
  claim probes_below(result, pitch)

  around = narrow(range, pitch)
  step = min(around.step().ceil_div(2), full(range).step().ceil_div(3))
  tones = around.band.tones(2, step)
  prove passes(tones, pitch / 2, step) and passes(tones, pitch / 3, step)
  tones
}

fn Band.tones(self, first_divisor: Int, step: Int) -> List<Int> {
  require first_divisor >= 1, step >= 1
  claim every divisor in first_divisor..=3 { crosses(result, self, divisor, step) }
  claim every tone in result { tone <= @high / first_divisor }

  var tones = List<Int>(), tone = Int(@high)
  for divisor in first_divisor..=highest_overtone {
    tone = min(tone, @high / divisor)
    while tone >= @low / divisor {
      // The earlier fractions have been crossed, and this one has been down to `tone`.
      invariant every done in first_divisor..divisor { crosses(tones, self, done, step) }
      invariant every millihertz in tone + 1..=@high / divisor { passes(tones, millihertz, step) }

      tones.push(tone)
      tone -= step
    }
  }

  tones
}
