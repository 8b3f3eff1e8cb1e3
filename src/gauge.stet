// Follows one gauge from its unloaded baseline through the later rounds.
import ./board { Board }
import ./reader { Channel, Reading }
import ./strain { Calibration, Microstrain }
import ./thermistor { Celsius }

pub data Measurement {
  reading: Reading,
  celsius: Celsius?,
  strain: Microstrain?,
  change: Microstrain?,  // since the baseline
  is_baseline: Bool,     // whether this strain became the baseline
}

// A gauge has no baseline until it gives a strain while it's unloaded, since any other would hide
// the load that was on it then.
pub type Gauge {
  pub readonly channel: Channel,
  pub readonly calibration: Calibration,
  pub readonly baseline: Microstrain?,
}

// Whether all that's changed since `earlier` is the last good pitch, or a baseline that it lacked.
pub spec fn Gauge.follows(self, earlier: Gauge) -> Bool {
  @channel.number == earlier.channel.number
    and @channel.range == earlier.channel.range
    and @calibration == earlier.calibration
    and (earlier.baseline is none or @baseline == earlier.baseline)
}

// Whether the change is the strain less this baseline, or is missing because one of those is.
pub spec fn Measurement.is_from(self, baseline: Microstrain?) -> Bool {
  if @strain is some(now) and baseline is some(unloaded) {
    @change is some(change) and change == now - unloaded
  } else {
    @change is none
  }
}

// Whether this measurement leaves a gauge with `baseline`, when it had `earlier`. Only a missing
// one is replaced, by this strain, and the measurement then says so.
pub spec fn Measurement.leads_to(
  self,
  baseline: Microstrain?,
  earlier: Microstrain?,
  may_take_baseline: Bool,
) -> Bool {
  if may_take_baseline and earlier is none and @strain is not none {
    @is_baseline and baseline == @strain
  } else {
    not @is_baseline and baseline == earlier
  }
}

// Whether a measurement comes from a reading and a temperature that were taken in this call. It has
// a strain exactly when it has both a good note and a temperature, and the strain is theirs.
spec fn is_measured_now(measurement: Measurement, calibration: Calibration) -> Bool {
  (last Channel.read returned reading and reading == measurement.reading)
    and (last Board.thermistor returned code and thermistor.celsius(code) == measurement.celsius)
    and if measurement.reading.outcome is :heard(note) and measurement.celsius is some(celsius) {
      measurement.strain is some(strain) and calibration.gives(strain, note.pitch, celsius)
    } else {
      measurement.strain is none
    }
}

pub fn Gauge.new(take channel: Channel, calibration: Calibration) -> Gauge {
  Gauge { channel, calibration, baseline: none }
}

// With `may_take_baseline`, a gauge that has no baseline takes this strain as one. The caller
// allows that only if the gauge is unloaded.
pub fn Gauge.measure(edit self, may_take_baseline: Bool) -> Measurement {
  claim @follows(old self)
  claim result.leads_to(@baseline, old @baseline, may_take_baseline)
  claim is_measured_now(result, @calibration) and result.is_from(@baseline)

  // It reads this gauge and no other.
  claim Board.select.calls.map(call => call.args.channel) == [old @channel.number]

  // The temperature is this gauge's, and not that of the one that was selected before it.
  claim before Board.thermistor {
    last Board.select(number) returned _ and number == old @channel.number
  }

  reading = @channel.read()
  celsius = thermistor.celsius(Board.thermistor())
  strain = @corrected_strain(reading, celsius)
  is_baseline = may_take_baseline and @baseline is none and strain is not none
  if is_baseline { @baseline = strain }
  Measurement { reading, celsius, strain, change: @change(strain), is_baseline }
}

fn Gauge.corrected_strain(self, reading: Reading, celsius: Celsius?) -> Microstrain? {
  :heard(note) = reading.outcome else return none
  @calibration.strain(note.pitch, try celsius)
}

fn Gauge.change(self, strain: Microstrain?) -> Microstrain? { (try strain) - (try @baseline) }
