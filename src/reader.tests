import ./board { Capture }
import ./simulation/rig { Rig, Sensor }
import ./simulation/wire { Voice }

const usual_range = Band { low: 450_000, high: 1_200_000 }
const widest_range = Band { low: 400_000, high: 6_000_000 }
const clean = Voice { second_overtone: 0.0, third_overtone: 0.0, hum_mv: 0.0, noise_mv: 0.0 }

// One gauge on a board of its own.
type Bench { rig: Rig, channel: Channel }

fn Bench.new(range: Band = usual_range, mains_hz: F64 = 50.0, seed: Int = 1) -> Bench {
  Bench { rig: Rig.new(mains_hz, seed), channel: Channel.new(0, range) }
}

fn Bench.read(edit self, pitch_hz: F64, voice: Voice = Voice {}) -> Reading {
  @rig.connect([Sensor { pitch_hz, voice }])
  with Board = edit @rig { @channel.read() }
}

fn read_once(pitch_hz: F64, voice: Voice) -> Reading {
  var bench = Bench()
  bench.read(pitch_hz, voice)
}

fn Reading.is_near(self, pitch_hz: F64, tolerance_hz: F64) -> Bool {
  @outcome is :heard(heard) and (F64(heard.pitch) / 1000.0 - pitch_hz).abs() <= tolerance_hz
}

type InsidePitch = Int where 401_000 <= it <= 5_999_000

// The seed sets where the timer starts, and it wraps six times in each gate. One period too many
// or too few would be an error of 10 Hz.
test "a clean wire is read at any pitch, wherever the timer wraps" (pitch: InsidePitch, seed: u16) {
  var bench = Bench(widest_range, seed: seed)
  hz = F64(pitch) / 1000.0
  expect bench.read(hz, Voice { ..clean, signal_mv: 1000.0 }).is_near(hz, 0.02)
}

test "edges that are still queued when the gate closes are counted" {
  var bench = Bench(widest_range, seed: each(0..20))
  expect bench.read(5990.0, clean).is_near(5990.0, 0.1)
}

test "the coil's drive isn't mistaken for a wire" {
  expect read_once(0.0, clean) == Reading { sweeps: :full_only, outcome: :rejected(:silent) }
}

test "not one edge of the coil's drive is left when a gate opens" {
  var rig = Rig.new(50.0, each(0..10))
  rig.connect([Sensor { pitch_hz: 0.0, voice: clean }])
  with Board = edit rig {
    Board.select(0)
    pluck([each(133_000, 800_000, 6_000_000)])
    Board.clear_captures()
    Board.pause(10 * ticks_per_ms)
    expect Board.next_capture() == :empty
  }
}

test "a loud gauge leaves nothing in the next one's reading" {
  var rig = Rig.new(50.0, 1)
  rig.connect([
    Sensor { pitch_hz: 800.0, voice: Voice { ..clean, signal_mv: 1000.0, decay_ms: 60_000.0 } },
    Sensor { pitch_hz: 0.0, voice: clean },
    Sensor { pitch_hz: 801.0, voice: clean },
  ])

  with Board = edit rig {
    for number in [0, 1, 0, 2] {
      var channel = Channel.new(number, usual_range)
      reading = channel.read()
      match number {
        0 => expect reading.is_near(800.0, 0.02)
        1 => expect reading.outcome == :rejected(:silent)
        else => expect reading.is_near(801.0, 0.05)
      }
    }
  }
}

test "hum alone is no reading, and a note is read through it" {
  var bench = Bench(mains_hz: each(50.0, 60.0))
  humming = Voice { hum_mv: 10.0 }
  expect bench.read(0.0, humming).outcome == :rejected(:hum)
  expect bench.read(853.21, humming).is_near(853.21, 0.1)
}

test "a note that's drowned in hum or noise is no reading" {
  voice = each(Voice { hum_mv: 60.0 }, Voice { noise_mv: 6.0 })
  expect read_once(800.0, voice).outcome == :rejected(:unsteady)
}

test "an uneven note that dies away isn't blamed on hum" {
  voice = Voice { decay_ms: 60.0, hum_mv: 8.0 }
  expect read_once(500.0, voice).outcome == :rejected(:unsteady)
}

// It reads a little low, since a fading note takes ever longer to pass the comparator's threshold.
test "a short note is read, though it has died away by the time that it's checked" {
  expect read_once(500.0, Voice { ..clean, decay_ms: 70.0 }).is_near(500.0, 0.5)
}

// The crests of each note only just reach the comparator's threshold, and an odd multiple of its
// pitch is a few hundred hertz from the simulation's sample rate.
test "a barely audible note isn't read as a much lower one" {
  (hz, signal_mv, decay_ms) = each((5912.3, 2.16, 60_000.0), (19_850.0, 704.0, 3000.0))
  var bench = Bench(if hz < 6000.0 { widest_range } else { usual_range })
  reading = bench.read(hz, Voice { ..clean, signal_mv, decay_ms })
  expect reading.outcome is :rejected(_) or reading.is_near(hz, 5.0)
}

test "a flood of crossings is no reading" {
  expect read_once(800.0, Voice { noise_mv: 500.0 }).outcome == :rejected(:overrun)
}

test "the reader waits for a loud overtone to fade" {
  expect read_once(500.0, Voice { second_overtone: 2.0, decay_ms: 250.0 }).is_near(500.0, 0.5)
}

test "a slack wire's overtone isn't taken for its pitch" {
  pitch_hz = each(400.0, 267.0)
  voice = Voice { second_overtone: 0.5, third_overtone: 0.5 }
  expect read_once(pitch_hz, voice).outcome == :rejected(:too_low)

  var bench = Bench()
  expect bench.read(800.0, voice).is_near(800.0, 0.5)
  expect bench.read(pitch_hz, voice).outcome is :rejected(_)
}

test "an overtone that outlasts the reader is named" {
  voice = Voice { ..clean, second_overtone: 4.0, decay_ms: 60_000.0 }
  expect read_once(400.0, voice).outcome == :rejected(:overtone)
}

test "later sweeps follow the pitch, and take under half the time" {
  var bench = Bench()
  start = bench.rig.now
  expect bench.read(800.0).sweeps == :full_only
  full_ticks = bench.rig.now - start
  for hz in [820.0, 840.0, 860.0] {
    before = bench.rig.now
    reading = bench.read(hz)
    expect reading.sweeps == :narrow_only and reading.is_near(hz, 0.1)
    expect bench.rig.now - before < full_ticks / 2
  }
}

test "a full sweep finds a pitch that a narrow one missed" {
  var bench = Bench()
  _ = bench.read(800.0)
  reading = bench.read(1100.0)
  expect reading.sweeps == :narrow_then_full and reading.is_near(1100.0, 0.1)
  expect bench.read(1100.0).sweeps == :narrow_only
}

test "a dead gauge has had both sweeps, and can come back" {
  var bench = Bench()
  _ = bench.read(800.0)
  expect bench.read(0.0) == Reading { sweeps: :narrow_then_full, outcome: :rejected(:hum) }
  expect bench.read(800.0).sweeps == :narrow_only
}

// In the next two tests, the narrow sweep leaves the wire ringing. Whether the next pluck cancels
// that depends on their phases, so each test steps through pitches that give every phase.
test "a healthy gauge isn't dead because two plucks canceled" {
  for step in 0..150 {
    var bench = Bench()
    _ = bench.read(800.0)
    hz = 824.5 + 0.05 * F64(step)
    expect bench.read(hz, Voice { signal_mv: 10.0, decay_ms: 3000.0 }).is_near(hz, 0.5)
  }
}

test "an overtone isn't accepted because two plucks canceled the fundamental" {
  for step in 0..100 {
    var bench = Bench()
    _ = bench.read(560.0)
    hz = 281.0 + 0.05 * F64(step)
    voice = Voice { ..clean, second_overtone: 4.0, decay_ms: 15_000.0 }
    expect bench.read(hz, voice).outcome is :rejected(_)
  }
}

// The first and third modes lie to each side of the second, and in the right phase they only make
// it louder and softer, which its crossings don't show.
test "an overtone isn't accepted because its neighbors hid each other" {
  voice = Voice { decay_ms: 1748.38, second_overtone: 2.592, third_overtone: 1.272 }
  var bench = Bench(widest_range, seed: 41)  // This seed's timing gives that phase.
  reading = bench.read(806.9842, voice)
  expect reading.outcome is :rejected(_) or reading.is_near(806.9842, 1.0)
}

// A wire that's read at one pitch, and then at another that a narrow sweep doesn't accept.
data Jump { seed: Int, mains_hz: F64 = 50.0, range: (Int, Int), pitches: (F64, F64), voice: Voice }

fn Jump.readings(self) -> (Reading, Reading) {
  var bench = Bench(Band { low: @range.0 * 1000, high: @range.1 * 1000 }, @mains_hz, @seed)
  first = bench.read(@pitches.0, @voice)
  (first, bench.read(@pitches.1, @voice))
}

fn Jump.is_read(self) -> Bool { @readings().1.is_near(@pitches.1, 1.0) }

// A long random search found these wires that go slack. In each, the sweeps before the check leave
// the fundamental in the phase that cancels a pluck no stronger than theirs.
const slackenings: List<Jump> = [
  Jump {
    seed: 42_125,
    mains_hz: 60.0,
    range: (2386, 2406),
    pitches: (2387.3989, 799.8991),
    voice: Voice {
      signal_mv: 309.1521,
      decay_ms: 7118.869,
      second_overtone: 0.6416,
      third_overtone: 4.0,
      hum_mv: 3.8945,
      noise_mv: 0.9677,
    },
  },
  Jump {
    seed: 215_848,
    mains_hz: 50.0,
    range: (1959, 2049),
    pitches: (1981.4343, 1011.021),
    voice: Voice {
      signal_mv: 15.6388,
      decay_ms: 4279.2456,
      second_overtone: 3.9473,
      third_overtone: 0.0,
      hum_mv: 0.116,
      noise_mv: 0.0263,
    },
  },
  Jump {
    seed: 52_994,
    mains_hz: 60.0,
    range: (644, 663),
    pitches: (653.5223, 324.6648),
    voice: Voice {
      signal_mv: 70.7185,
      decay_ms: 13_848.9955,
      second_overtone: 4.0,
      third_overtone: 0.6742,
      hum_mv: 2.7462,
      noise_mv: 0.4524,
    },
  },
  Jump {
    seed: 280_944,
    mains_hz: 50.0,
    range: (758, 784),
    pitches: (777.8896, 256.0066),
    voice: Voice {
      signal_mv: 359.1815,
      decay_ms: 57_913.9439,
      second_overtone: 0.0,
      third_overtone: 4.0,
      hum_mv: 5.2277,
      noise_mv: 1.1214,
    },
  },
  Jump {
    seed: 100_630,
    mains_hz: 50.0,
    range: (425, 1020),
    pitches: (773.832, 251.3648),
    voice: Voice {
      signal_mv: 106.3754,
      decay_ms: 10_310.3941,
      second_overtone: 0.0,
      third_overtone: 4.0,
      hum_mv: 7.0095,
      noise_mv: 0.4184,
    },
  },
]

test "an overtone isn't accepted because earlier sweeps canceled the check" {
  wire = each(slackenings)
  (taut, slack) = wire.readings()
  expect taut.is_near(wire.pitches.0, 1.0)
  expect slack.outcome is :rejected(_)
}

// The next five tests have signals that README.md says have to be read.
const lingering = Voice {
  ..clean,
  signal_mv: 25.0,
  decay_ms: 1200.0,
  second_overtone: 0.15,
  third_overtone: 0.15,
}

// The sweeps leave a weak fundamental, and the check's tones cancel that, though they're far below.
test "an overtone isn't accepted because the check canceled the fundamental" {
  (seed, hz) = each((59_933, 443.2), (203_911, 441.8))
  expect Jump { seed, range: (400, 1150), pitches: (422.6, hz), voice: lingering }.is_read()
}

// A note that's nearly down to the comparator's threshold takes ever longer to pass it, and so
// seems low.
test "a good reading isn't spoiled by a check that leaves the note faint" {
  voice = Voice { ..clean, second_overtone: 0.1, third_overtone: 0.1 }
  (seed, hz) = each((2021, 726.2), (16_106, 728.4))
  expect Jump { seed, range: (615, 2715), pitches: (703.5, hz), voice }.is_read()
}

// The narrow sweep plucks this wire's second mode as well as its fundamental. Each of the next two
// sweeps then weakens the fundamental, until hum and overtones make it uneven.
test "a healthy gauge isn't dead because two sweeps in a row were partly canceled" {
  (seed, pitches) = each((887, (955.1, 479.8)), (1271, (842.4, 417.8)))
  voice = Voice { decay_ms: 3000.0, second_overtone: 0.1 }
  expect Jump { seed, mains_hz: 60.0, range: (400, 2500), pitches, voice }.is_read()
}

// The first full sweep leaves uneven periods. The second leaves a weak note, in which hum makes a
// pattern like an overtone's.
test "a healthy gauge isn't dead because a weak note looked like an overtone" {
  seed = each(5103, 5443)
  voice = Voice { decay_ms: 2600.0, second_overtone: 0.1 }
  expect Jump { seed, mains_hz: 60.0, range: (400, 2500), pitches: (820.7, 413.7), voice }.is_read()
}

test "a healthy gauge isn't read from the little that a canceled sweep leaves" {
  voice = Voice { ..clean, signal_mv: 100.0, second_overtone: 0.05, third_overtone: 0.05 }
  expect Jump { seed: 180_627, range: (400, 6000), pitches: (1209.9, 1247.6), voice }.is_read()
}

// A generated Voice, with a level from 0 to 255 for each field. Each test maps the levels to ranges
// of its own.
data Levels {
  signal: u8 = 0,
  decay: u8 = 0,
  second_overtone: u8 = 0,
  third_overtone: u8 = 0,
  hum: u8 = 0,
  noise: u8 = 0,
}

// A level as a number from 0 to 1.
fn share(level: u8) -> F64 { F64(level) / 255.0 }

data Trial { first_hz: TrialHz, divisor: Divisor, drift: u8, levels: Levels, seed: u16 }
type TrialHz = Int where 450 <= it <= 1200
type Divisor = Int where 1 <= it <= 3

// The wire's pitch moves a little, or drops so that an overtone takes its place. Most of these
// signals may be rejected. `Promise`, below, says which may not.
test "whatever the signal, a pitch that's reported is the wire's own" (trial: Trial) {
  levels = trial.levels  // The signal is left at its default.
  voice = Voice {
    decay_ms: 50.0 + 3000.0 * share(levels.decay),
    second_overtone: 4.0 * share(levels.second_overtone),
    third_overtone: 4.0 * share(levels.third_overtone),
    hum_mv: 30.0 * share(levels.hum),
    noise_mv: 2.0 * share(levels.noise),
  }

  first_hz = F64(trial.first_hz)
  second_hz = first_hz / F64(trial.divisor) * (0.96 + 0.08 * share(trial.drift))
  var bench = Bench(seed: trial.seed)
  for hz in [first_hz, second_hz] {
    reading = bench.read(hz, voice)
    expect reading.outcome is :rejected(_) or reading.is_near(hz, 2.0)
  }
}

// Any gauge that a file can describe, with a pitch that's at least 1 Hz inside its range.
data Setup { low: u8, width: u8, place: u8, is_60_hz: Bool, seed: u16 }

// A level of 0 gives `from`, and 255 gives `to`. Each step multiplies by the same factor.
fn scaled(level: u8, from: F64, to: F64) -> F64 {
  (from * (to / from).pow(share(level))).clamp(min(from, to), max(from, to))
}

fn Setup.bench(self, widest_hz: Int) -> Bench {
  width = scaled(@width, F64(widest_hz), 3.0).to_int_clamped(3, widest_hz)
  low = scaled(@low, 400.0, F64(6000 - width)).to_int_clamped(400, 6000 - width)
  range = Band { low: low * 1000, high: (low + width) * 1000 }
  Bench(range, if @is_60_hz { 60.0 } else { 50.0 }, @seed)
}

// The lowest and highest pitches that are 1 Hz inside the range.
fn Bench.inside(self) -> (F64, F64) {
  (F64(@channel.range.low) / 1000.0 + 1.0, F64(@channel.range.high) / 1000.0 - 1.0)
}

// Up to 5% to either side, which is sometimes past the end of a narrow sweep.
fn drifted(hz: F64, drift: u8) -> F64 { hz * scaled(drift, 0.95, 1.05) }

// A miscounted period would be an error of 10 Hz, and an overtone one of hundreds.
test "in any range and at any level, a pitch that's reported is the wire's own" (
  setup: Setup,
  divisor: Divisor,
  drift: u8,
  levels: Levels,
) {
  signal_mv = scaled(levels.signal, 1000.0, 1.0)
  voice = Voice {
    signal_mv,
    decay_ms: scaled(levels.decay, 60_000.0, 20.0),
    second_overtone: 4.0 * share(levels.second_overtone),
    third_overtone: 4.0 * share(levels.third_overtone),
    hum_mv: scaled(levels.hum, 0.1, 100.0),
    noise_mv: scaled(levels.noise, 0.01, 5.0),
  }

  var bench = setup.bench(5600)
  (lowest, highest) = bench.inside()
  first_hz = scaled(setup.place, lowest, highest)
  for hz in [first_hz, drifted(first_hz, drift) / F64(divisor)] {
    reading = bench.read(hz, voice)
    expect reading.outcome is :rejected(_) or reading.is_near(hz, 5.0)
  }
}

// A note is timed worst when it's only just loud enough to be read, which a drawn level would
// seldom hit. So this closes in on that level, for a first reading or for a later one. The noise is
// slight, since more can now and then hide the fading. test/fading.sh goes up to the default noise.
test "however faint or short a note is, a pitch that's reported is within 1 Hz" (
  setup: Setup,
  earlier_place: u8,
  levels: Levels,
) {
  voice = Voice {
    decay_ms: scaled(levels.decay, 100.0, each(20.0, 500.0, 60_000.0)),
    second_overtone: 0.05 * share(levels.second_overtone),
    third_overtone: 0.1 * share(levels.third_overtone),
    hum_mv: 2.0 * share(levels.hum),
    noise_mv: 0.02 * share(levels.noise),
  }

  var bench = setup.bench(5600)
  (lowest, highest) = bench.inside()
  if each<u8?>(none, setup.place, earlier_place) is some(place) {
    _ = bench.read(scaled(place, lowest, highest), clean)
  }

  hz = scaled(setup.place, lowest, highest)
  var faint_mv = 0.1, loud_mv = 1000.0
  for _ in 0..10 {
    signal_mv = (faint_mv * loud_mv).sqrt()
    var trial = copy bench
    reading = trial.read(hz, Voice { ..voice, signal_mv })
    if reading.outcome is :rejected(_) {
      faint_mv = signal_mv
    } else {
      expect reading.is_near(hz, 1.0)
      loud_mv = signal_mv
    }
  }
}

// The poorest signals that have to be read, as in README.md. A wider range is swept faster, and so
// plucks more weakly. The signal and the noise are in millivolts, and hum is a share of the signal.
table Promise | span_hz: Int | signal: F64 | decay_ms: F64 | overtone: F64 | hum: F64 | noise: F64 {
  usual       | 750          | 25.0        | 400.0         | 0.15          | 0.1      | 0.25
  wide        | 2100         | 30.0        | 500.0         | 0.1           | 0.0667   | 0.2
  widest      | 5600         | 100.0       | 500.0         | 0.05          | 0.02     | 0.3
}

// Each level goes from the poorest that's promised, at 0, to the best. A note that lasts over 3 s
// isn't promised, since overtones that an earlier sweep woke can then outlast the reader.
fn Promise.voice(self, levels: Levels) -> Voice {
  signal_mv = scaled(levels.signal, @signal, 1000.0)
  Voice {
    signal_mv,
    decay_ms: scaled(levels.decay, @decay_ms, 3000.0),
    second_overtone: @overtone * (1.0 - share(levels.second_overtone)),
    third_overtone: @overtone * (1.0 - share(levels.third_overtone)),
    hum_mv: signal_mv * @hum * (1.0 - share(levels.hum)),
    noise_mv: @noise * (1.0 - share(levels.noise)),
  }
}

test "a signal that's good enough is always read, however its pitch moves" (
  promise: Promise,
  setup: Setup,
  drift: u8,
  next_place: u8,
  levels: Levels,
) {
  var bench = setup.bench(promise.span_hz)
  (lowest, highest) = bench.inside()
  first_hz = scaled(setup.place, lowest, highest)
  near_hz = drifted(first_hz, drift).clamp(lowest, highest)
  for hz in [first_hz, near_hz, scaled(next_place, lowest, highest)] {
    expect bench.read(hz, promise.voice(levels)).is_near(hz, 1.0)
  }
}

test "the poorest signal that's promised is read at each end of its range" {
  promise = each(Promise.all)
  setup = Setup { low: each<u8>(0, 255), width: 0, place: 0, is_60_hz: each(false, true), seed: 1 }
  var bench = setup.bench(promise.span_hz)
  (lowest, highest) = bench.inside()
  for hz in [lowest, lowest, highest, highest] {
    expect bench.read(hz, promise.voice(Levels {})).is_near(hz, 1.0)
  }
}

// A board that gives these sounds in turn, one to a gate, and then silence.
type Recording { sounds: List<Sound>, now: Int = 0, edges: Deque<(Int, Capture)> = Deque() }

// A note whose pitch falls by `fall_hz` during its gate. A pitch of 0 is silence.
data Sound { hz: Int, fall_hz: Int = 0 }

Recording is Board {
  fn select(self, _channel: Size) {}
  fn drive_coil(self, _millihertz: Int) {}
  fn stop_coil(self) {}
  fn pause(edit self, ticks: Size) { @now += ticks }
  fn timer(self) -> u16 { u16.wrap(@now) }
  fn thermistor(self) -> u16 { 0 }

  fn clear_captures(edit self) {
    @edges = Deque()
    if @sounds.is_empty() { return }
    sound = @sounds.remove(0)
    count = sound.hz / 5
    for edge in 0..count {
      early = 200_000 * sound.fall_hz * edge * (count - edge) / (sound.hz * count * count)
      time = @now + edge * 2_000_000 / sound.hz - early
      stamp = u16.wrap(time)
      @edges.push_back((time, if edge % 2 == 0 { :rising(stamp) } else { :falling(stamp) }))
    }
  }

  fn next_capture(edit self) -> Capture {
    (time, capture) = @edges.pop_front() else return :empty
    @now = time
    capture
  }
}

fn read_recording(take sounds: List<Sound>, last_pitch: Pitch? = none) -> Outcome {
  var channel = Channel { number: 0, range: usual_range, last_pitch }
  with Board = Recording { sounds } { channel.read().outcome }
}

const silence = Sound { hz: 0 }
const steady = Sound { hz: 1000 }
const sagging = Sound { hz: 1000, fall_hz: 2 }
const uneven = Sound { hz: 1000, fall_hz: 10 }
const steady_note = Outcome.heard(Note { pitch: 1_000_000, quality: 100 })

test "a note that sags only by the time of its check keeps the sweep's reading" {
  expect read_recording([steady, sagging]) == steady_note
  expect read_recording([steady, uneven, sagging]) == steady_note
}

test "a check that hears another note exposes an overtone, even if that note sags" {
  expect read_recording([steady, Sound { ..sagging, hz: 500 }]) == :rejected(:overtone)
  expect read_recording([steady, Sound { ..sagging, hz: 333 }]) == :rejected(:too_low)
}

test "full sweeps follow a narrow one whose note sags" {
  expect read_recording([sagging, sagging, steady], 1_000_000) == steady_note
}

test "sagging says more than silence does, and less than uneven periods" {
  expect read_recording([silence, silence, sagging], 800_000) is :rejected(:sagging(_))
  expect read_recording([silence, sagging, silence], 800_000) is :rejected(:sagging(_))
  expect read_recording([silence, uneven, silence, sagging], 800_000) == :rejected(:unsteady)
  expect read_recording([silence, uneven, silence, sagging, steady], 800_000) == steady_note
}

test "of two failed searches, the reason that says more stands" {
  quiet: List<Rejection> = [:silent, :faded, :hum]
  faults: List<Rejection> = [:unsteady, :overtone, :too_low, :too_high, :overrun]
  reasons = quiet + faults + [:sagging(800_000), :sagging(900_000)]
  (earlier, later) = (each(reasons), each(reasons))
  is_replaced = if faults.has(later) {
    not (earlier == :unsteady and later == :overtone)
  } else {
    quiet.has(earlier) and not quiet.has(later)
  }

  failed = Outcome.rejected(earlier)
  expect failed.or_better(:rejected(later)) == :rejected(if is_replaced { later } else { earlier })
  expect failed.or_better(steady_note) == steady_note
    and steady_note.or_better(failed) == steady_note
}
