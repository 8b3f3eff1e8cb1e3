// Converts a pitch and a temperature into strain, in exact integer arithmetic.
import ./sweep { Pitch }
import ./thermistor { Celsius }

// Stretching is positive.
pub type Microstrain = Decimal(1)

// Microstrain for each digit, where a pitch of f Hz is f * f / 1000 digits.
pub type GaugeFactor = Decimal(4) where 0 < it <= 10

// Microstrain for each degree: the wire's thermal expansion, less the concrete's.
pub type ThermalFactor = Decimal(2) where -100 <= it <= 100

pub data Calibration { gauge_factor: GaugeFactor, thermal_factor: ThermalFactor }

// Strain is corrected to this temperature.
pub const reference_celsius: Celsius = 20

// Warmth lengthens the wire and lowers its pitch, so the correction adds that strain back.
pub fn Calibration.strain(self, pitch: Pitch, celsius: Celsius) -> Microstrain {
  // Both terms are in units of 10^-13 microstrain.
  from_pitch = @gauge_factor.units * pitch * pitch
  correction = @thermal_factor.units * (celsius.units - reference_celsius.units) * 1_000_000_000
  Microstrain.units((from_pitch + correction + 500_000_000_000).floor_div(1_000_000_000_000))
}
