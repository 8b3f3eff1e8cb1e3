import ../board { recovery_ticks }

const quiet = Voice { second_overtone: 0.0, third_overtone: 0.0, hum_mv: 0.0, noise_mv: 0.0 }

// Channel 0 has an 800 Hz wire, channel 1 has a slack one, and channel 2 picks up only hum.
fn test_rig() -> Rig {
  var rig = Rig.new(50.0, 1)
  rig.connect([
    Sensor { pitch_hz: 800.0, voice: Voice { ..quiet, signal_mv: 1000.0 } },
    Sensor { pitch_hz: 0.0, voice: quiet },
    Sensor { pitch_hz: 0.0, voice: Voice { ..quiet, hum_mv: 5.0 } },
  ])

  rig
}

with Board = test_rig()

fn pluck(channel: Size, hz: Int = 800) {
  Board.select(channel)
  Board.drive_coil(hz * 1000)
  Board.pause(10 * ticks_per_ms)
  Board.stop_coil()
}

fn rises_during(ms: Size) -> List<u16> {
  Board.clear_captures()
  Board.pause(ms * ticks_per_ms)
  var stamps = List<u16>()
  loop {
    match Board.next_capture() {
      :rising(stamp) => stamps.push(stamp)
      :falling(_) => {}
      :empty | :overrun => return stamps
    }
  }
}

test "a ringing wire's edges are a period apart" {
  pluck(0)
  Board.pause(recovery_ticks)
  stamps = rises_during(18)
  expect stamps.size >= 14
  for i in 1..stamps.size { expect 4999 <= stamps[i] -% stamps[i - 1] <= 5001 }
}

type AudibleHz = Int where 400 <= it <= 20_000

// A cycle that was skipped near the end could make the note pass for a lower one.
test "a fading note gives an edge in every cycle, until it gives none" (hz: AudibleHz) {
  var rig = Rig.new(50.0, 1)
  rig.connect([Sensor { pitch_hz: F64(hz), voice: Voice { ..quiet, signal_mv: 1.3 } }])
  var stamps = List<u16>()
  with Board = edit rig {
    pluck(0, hz)
    Board.pause(recovery_ticks)
    Board.clear_captures()
    for _ in 0..samples_per_second / 5 {
      if Board.next_capture() is :rising(stamp) { stamps.push(stamp) }
    }

    expect rises_during(5).is_empty()
  }

  period = ticks_per_second / hz
  for i in 1..stamps.size { expect Int(stamps[i] -% stamps[i - 1]) < period * 3 / 2 }
  expect stamps.size >= hz / 10  // It lasts for about 120 ms.
}

test "the coil's drive is captured, and echoes until the amplifier has recovered" {
  pluck(1)
  expect Board.next_capture() is :rising(_)
  expect not rises_during(3).is_empty()
  Board.pause(recovery_ticks - 3 * ticks_per_ms)
  expect rises_during(10).is_empty()
}

test "the previous gauge echoes after a switch" {
  pluck(0)
  Board.pause(recovery_ticks)
  Board.select(1)
  expect not rises_during(3).is_empty()
  Board.pause(recovery_ticks - 3 * ticks_per_ms)
  expect rises_during(10).is_empty()
}

// The reader's claims count on this time. The wire has the strongest signal and the longest note
// that a file can give it, and is driven at its pitch for longer than a reading's sweeps last.
test "the loudest echo is over after 32,000 ticks" {
  var rig = Rig.new(50.0, 1)
  hz = each(400, 6000)
  rig.connect([
    Sensor { pitch_hz: F64(hz), voice: Voice { ..quiet, signal_mv: 1000.0, decay_ms: 60_000.0 } },
    Sensor { pitch_hz: 0.0, voice: quiet },
  ])

  with Board = edit rig {
    Board.select(0)
    Board.drive_coil(hz * 1000)
    Board.pause(3 * ticks_per_second)
    Board.stop_coil()
    Board.select(1)
    expect not rises_during(1).is_empty()
    Board.pause(32_000 - 2 * ticks_per_ms)  // 1 ms has passed, and pauses may run late.
    Board.clear_captures()
    Board.pause(10 * ticks_per_ms)
    expect Board.next_capture() == :empty
  }
}

test "a full queue reports an overrun until it's cleared" {
  pluck(0)
  Board.pause(30 * ticks_per_ms)
  expect Board.next_capture() == :overrun
  expect Board.next_capture() == :overrun
  Board.clear_captures()
  expect Board.next_capture() != :overrun
}

test "the timer wraps within one cycle of hum" {
  Board.select(2)
  stamps = rises_during(30)
  expect stamps.size == 2
  expect (Int(stamps[1] -% stamps[0]) - (80_000 - 65_536)).abs() <= 1
}

test "a thermistor reads back every temperature in its range, and none when it's broken" {
  var rig = Rig.new(50.0, 1)
  degrees = each(-40..=85)
  rig.connect([
    Sensor { pitch_hz: 0.0, celsius: F64(degrees) },
    Sensor { pitch_hz: 0.0, celsius: none },
  ])

  with Board = edit rig {
    Board.select(0)
    expect thermistor.celsius(Board.thermistor()) is some(read) and read.units == degrees * 100
    Board.select(1)
    expect thermistor.celsius(Board.thermistor()) is none
  }
}
