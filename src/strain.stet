// Converts a pitch and a temperature into strain, in exact integer arithmetic.
import ./sweep { Pitch }
import ./thermistor { Celsius }

// Stretching is positive.
pub type Microstrain = Decimal(1)

// Microstrain for each digit, where a pitch of f Hz is f * f / 1000 digits.
pub type GaugeFactor = Decimal(4) where 0 < it <= 10

// Microstrain for each degree: the wire's thermal expansion, less the concrete's.
pub type ThermalFactor = Decimal(2) where -100 <= it <= 100

pub data Calibration { gauge_factor: GaugeFactor, thermal_factor: ThermalFactor }

// Strain is corrected to this temperature.
pub const reference_celsius: Celsius = 20

// Whether this is the README's formula, to the nearest tenth. It's worked out in 10^-13
// microstrain, and takes none of its numbers from the code.
pub spec fn Calibration.gives(self, strain: Microstrain, pitch: Pitch, celsius: Celsius) -> Bool {
  nanodigits = pitch * pitch
  centidegrees = celsius.units - 2000
  exact = @gauge_factor.units * nanodigits + @thermal_factor.units * centidegrees * 1_000_000_000
  tenth = 1_000_000_000_000
  -tenth < 2 * (strain.units * tenth - exact) <= tenth
}

// Warmth lengthens the wire and lowers its pitch, so the correction adds that strain back.
pub fn Calibration.strain(self, pitch: Pitch, celsius: Celsius) -> Microstrain {
  claim @gives(result, pitch, celsius)
  claim never panics

  // Both terms are in units of 10^-13 microstrain.
  from_pitch = @gauge_factor.units * pitch * pitch
  correction = @thermal_factor.units * (celsius.units - reference_celsius.units) * 1_000_000_000
  Microstrain.units((from_pitch + correction + 500_000_000_000).floor_div(1_000_000_000_000))
}

// Stretching is never shown as compression.
pub proof fn a_higher_pitch_is_never_less_strain(
  calibration: Calibration,
  lower: Pitch,
  higher: Pitch,
  celsius: Celsius,
) {
  require lower <= higher
  claim calibration.strain(lower, celsius) <= calibration.strain(higher, celsius)
}

// Warmth is never shown as load. A digit is a billion square millihertz, so the `require`
// says that the wire lost just the strain that its thermal factor gives for the warming.
pub proof fn temperature_alone_is_no_change(
  calibration: Calibration,
  first_pitch: Pitch,
  first_celsius: Celsius,
  pitch: Pitch,
  celsius: Celsius,
) {
  require calibration.gauge_factor.units * (first_pitch * first_pitch - pitch * pitch)
    == calibration.thermal_factor.units * (celsius.units - first_celsius.units) * 1_000_000_000
  claim calibration.strain(pitch, celsius) == calibration.strain(first_pitch, first_celsius)
}
