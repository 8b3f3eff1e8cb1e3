// A simulated board with gauges wired to it. It works out the comparator's input sample by sample,
// so stale edges, hum and overtones reach the reader as they would from real hardware.
import random
import ../board { Board, Capture, queue_depth }
import ../thermistor { beta_kelvin, full_scale, kelvin_at_zero_celsius, nominal_kelvin }
import ../timer { ticks_per_ms, ticks_per_second }
import ./wire { Oscillator, Voice, Wire, samples_per_second }

const ticks_per_sample = ticks_per_second / samples_per_second

// The comparator switches when its input passes this far beyond zero.
const hysteresis_mv = 1.0

// The coil is also the pickup, so its drive swamps the wire's note.
const drive_mv = 2000.0

const amplifier_decay_seconds = 0.0005

// What a channel is wired to. A slack wire has a pitch of 0, and a broken thermistor has no
// temperature.
pub data Sensor { pitch_hz: F64, voice: Voice = Voice {}, celsius: F64? = 20.0 }

pub type Rig {
  mains_hz: F64,
  rng: random.Rng,
  pub readonly now: Int,  // in ticks. The timer shows the low 16 bits
  sensors: List<Sensor> = [],
  sensor: Sensor = Sensor { pitch_hz: 0.0 },  // the selected one
  wire: Wire = Wire.at_rest(0.0, Voice {}),
  hum: Oscillator = Oscillator.silent(),
  coil: Oscillator = Oscillator.silent(),
  coil_hz: F64? = none,
  echo: Oscillator = Oscillator.silent(),  // what the amplifier last heard
  input_mv: F64 = 0.0,
  is_high: Bool = false,
  queue: Deque<Capture> = Deque(),
  has_overrun: Bool = false,
}

pub fn Rig.new(mains_hz: F64, seed: Int) -> Rig {
  var rng = random.new(seed)
  now = rng.below(1 << 16)
  Rig { mains_hz, rng, now }
}

// Replaces what each channel is wired to, from the next time that it's selected.
pub fn Rig.connect(edit self, take sensors: List<Sensor>) { @sensors = sensors }

fn Rig.run(edit self, samples: Int) {
  @wire.stop_if_faint()
  @echo.stop_if_faint()
  for _ in 0..samples {
    drive = @coil.step()
    noise = @sensor.voice.noise_mv * @rng.normal()
    @compare(drive + @wire.step(drive / drive_mv) + @echo.step() + @hum.step() + noise)
    @now += ticks_per_sample
  }
}

// Feeds the comparator its next sample, and times an edge by interpolating from the last one.
inline fn Rig.compare(edit self, input_mv: F64) {
  previous_mv = replace(edit @input_mv, input_mv)
  threshold = if @is_high { -hysteresis_mv } else { hysteresis_mv }
  has_crossed = if @is_high { input_mv < threshold } else { input_mv > threshold }
  if not has_crossed { return }

  fraction = (threshold - previous_mv) / (input_mv - previous_mv)
  offset = (fraction * F64(ticks_per_sample)).to_int() else panic("the samples differ")
  stamp = u16.wrap(@now + offset)
  @is_high = not @is_high
  if @queue.size == queue_depth {
    @has_overrun = true
  } else {
    @queue.push_back(if @is_high { :rising(stamp) } else { :falling(stamp) })
  }
}

// Each use of a register takes a sample's time, so edges keep arriving between any two calls.
pub Rig is Board {
  fn select(edit self, channel: Size) {
    if @coil_hz is not none {
      panic("the multiplexer was switched while the coil was driven")
    }

    @run(1)
    @echo = @wire.fundamental()
    @echo.tune(@sensor.pitch_hz, amplifier_decay_seconds)
    @sensor = @sensors[channel]
    @wire = Wire.at_rest(@sensor.pitch_hz, @sensor.voice)
    @hum = Oscillator.steady(@mains_hz, @sensor.voice.hum_mv)
  }

  fn drive_coil(edit self, millihertz: Int) {
    @run(1)
    hz = F64(millihertz) / 1000.0
    if @coil_hz is none {
      @coil = Oscillator.steady(hz, drive_mv)
    } else {
      @coil.tune(hz, F64.infinity())
    }

    @coil_hz = hz
  }

  fn stop_coil(edit self) {
    @run(1)
    hz = @coil_hz.take() else return
    @echo = replace(edit @coil, Oscillator.silent())
    @echo.tune(hz, amplifier_decay_seconds)
  }

  fn pause(edit self, ticks: Size) {
    latency = @rng.below(ticks_per_ms / 10)
    @run((ticks + latency).ceil_div(ticks_per_sample))
  }

  fn timer(edit self) -> u16 {
    @run(1)
    u16.wrap(@now)
  }

  fn clear_captures(edit self) {
    @run(1)
    @queue.clear()
    @has_overrun = false
  }

  fn next_capture(edit self) -> Capture {
    @run(1)
    if @has_overrun { :overrun } else { @queue.pop_front() else :empty }
  }

  fn thermistor(edit self) -> u16 {
    @run(1)
    celsius = @sensor.celsius else return full_scale
    ratio = (beta_kelvin * (1.0 / (celsius + kelvin_at_zero_celsius) - 1.0 / nominal_kelvin)).exp()
    code = (F64(full_scale) * ratio / (1.0 + ratio)).round().to_int()
    u16(code else panic("the temperature is above absolute zero"))
  }
}
