const any_pitch = Band { low: 400_000, high: 6_000_000 }

// A gate full of square pulses. A period of 5000 ticks is 800 Hz.
fn even_pulses(period: Int, first_rise: Int = 500) -> List<Pulse> {
  var pulses = List<Pulse>()
  for rise in first_rise..gate_ticks - period / 2 by period {
    pulses.push(Pulse { rise, fall: rise + period / 2 })
  }

  pulses
}

fn Pulse.moved(self, rise_by: Int, fall_by: Int) -> Pulse {
  Pulse { rise: @rise + rise_by, fall: @fall + fall_by }
}

type Period = Int where 667 <= it <= 10_000

test "even pulses give their exact pitch" (period: Period, offset: u16) {
  note = measure(even_pulses(period, offset % period), any_pitch, :usual)
  expect note.quality == 100
  expect note.pitch == (4.0e9 / F64(period)).round().to_int()
}

test "a missing pulse is never counted as a long period" (period: Period, position: u16) {
  var pulses = even_pulses(period)
  pulses.remove(1 + position % (pulses.size - 2))
  expect measure(pulses, any_pitch, :usual) fails :unsteady
}

test "a spurious pulse is never counted as a period" (period: Period, position: u16) {
  var pulses = even_pulses(period)
  index = position % (pulses.size - 1)
  spike = pulses[index].fall + period / 4
  pulses.insert(index + 1, Pulse { rise: spike, fall: spike + 10 })
  expect measure(pulses, any_pitch, :usual) fails :unsteady
}

fn with_late_pulse(ticks: Int) -> List<Pulse> {
  var pulses = even_pulses(5000)
  pulses[40] = pulses[40].moved(ticks, ticks)
  pulses
}

test "quality falls to nothing as a pulse wanders by 5% of a period" {
  expect measure(with_late_pulse(125), any_pitch, :usual) == Note { pitch: 800_000, quality: 50 }
  expect measure(with_late_pulse(250), any_pitch, :usual) == Note { pitch: 800_000, quality: 0 }
  expect measure(with_late_pulse(251), any_pitch, :usual) fails :unsteady
  expect measure(with_late_pulse(-251), any_pitch, :usual) fails :unsteady
}

test "a note that slides is inconsistent, though each period is close to the last" {
  var pulses = even_pulses(5000)
  for index, edit pulse in pulses { pulse = pulse.moved(-index * index, -index * index) }
  expect measure(pulses, any_pitch, :usual) fails :unsteady
}

test "an offset that widens the pulses doesn't change the pitch" {
  var pulses = even_pulses(5000)
  for index, edit pulse in pulses { pulse = pulse.moved(-5 * index, 5 * index) }
  expect measure(pulses, any_pitch, :usual) == Note { pitch: 800_000, quality: 100 }
}

test "a pattern in either edge shows an overtone" {
  length = each(2, 3)
  (rise_by, fall_by) = each((100, 0), (0, 100), (-100, 100))
  var pulses = even_pulses(5000)
  for index in 0..pulses.size by length { pulses[index] = pulses[index].moved(rise_by, fall_by) }
  expect measure(pulses, any_pitch, :usual) fails :overtone
}

// 800 Hz, with one edge in every `length` moved so that a period changes by these ticks in 5000.
fn with_pattern(length: Int, ticks: Int) -> List<Pulse> {
  var pulses = even_pulses(5000)
  (rise_by, fall_by) = each((ticks, 0), (0, ticks))
  for index in 0..pulses.size by length { pulses[index] = pulses[index].moved(rise_by, fall_by) }
  pulses
}

test "a pattern may change the periods by 1%, or by a third or a half of that" {
  (scrutiny, allowed) = each((Scrutiny.usual, 50), (Scrutiny.closest, 16), (Scrutiny.close, 25))
  length = each(2, 3)
  expect measure(with_pattern(length, allowed), any_pitch, scrutiny) succeeds
  expect measure(with_pattern(length, allowed + 1), any_pitch, scrutiny) fails :overtone
}

test "a note above the band isn't taken for an overtone because of closer scrutiny" {
  band = Band { low: 700_000, high: 790_000 }
  expect measure(with_pattern(2, 50), band, each(Scrutiny.all)) fails :too_high
}

test "50 and 60 Hz are hum" {
  expect measure(even_pulses(each(80_000, 66_667), each(0, 60_000)), any_pitch, :usual) fails :hum
}

test "a pitch has to be in the band" {
  pulses = even_pulses(5000)
  expect measure(pulses, Band { low: 800_000, high: 800_000 }, :usual).pitch == 800_000
  expect measure(pulses, Band { low: 800_001, high: 900_000 }, :usual) fails :too_low
  expect measure(pulses, Band { low: 700_000, high: 799_999 }, :usual) fails :too_high
}

test "a note has to last for the whole gate" {
  pulses = even_pulses(5000)
  expect measure(pulses[..each(0..4)], any_pitch, :usual) fails :silent
  expect measure(pulses[..70], any_pitch, :usual) fails :faded
  expect measure(pulses[10..], any_pitch, :usual) fails :faded
}

test "pulses that are out of order or all at once are inconsistent" {
  expect measure(even_pulses(5000).reversed(), any_pitch, :usual) fails :unsteady
  expect measure(List.filled(50, Pulse { rise: 7, fall: 7 }), any_pitch, :usual) fails :unsteady
}

// A gate of pulses whose pitch falls steadily by this much.
fn sagging_pulses(period: Int, fall_hz: F64) -> List<Pulse> {
  pulses = even_pulses(period, 0)
  last_seconds = F64(pulses[pulses.size - 1].rise) / F64(ticks_per_second)
  pulses.map(pulse => {
    seconds = F64(pulse.rise) / F64(ticks_per_second)
    cycles_ahead = fall_hz / 0.1 * seconds * (last_seconds - seconds) / 2.0
    ticks = (cycles_ahead * F64(period)).round().to_int() else panic("it's under a period")
    pulse.moved(-ticks, -ticks)
  })
}

test "a note may sag by 0.6 Hz, at any pitch" (period: Period) {
  expect measure(sagging_pulses(period, each(-2.0, 0.5)), any_pitch, :usual).quality > 0
  expect measure(sagging_pulses(period, each(0.75, 2.0)), any_pitch, :usual) fails :sagging(_)
}

test "any other reason comes before sagging" {
  var pulses = sagging_pulses(5000, 2.0)
  expect measure(pulses, Band { low: 810_000, high: 900_000 }, :usual) fails :too_low
  expect measure(pulses, Band { low: 700_000, high: 790_000 }, :usual) fails :too_high
  expect measure(sagging_pulses(5000, 5.0), any_pitch, :usual) fails :unsteady

  for index in 1..pulses.size by 2 { pulses[index] = pulses[index].moved(-100, 100) }
  expect measure(pulses, any_pitch, :usual) fails :overtone
}
