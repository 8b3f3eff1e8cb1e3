// Each gauge has an NTC thermistor, which is the lower half of a divider on a 16-bit converter.

// The divider's fixed resistor equals the thermistor at this temperature.
pub const nominal_kelvin = 298.15
pub const beta_kelvin = 3890.0
pub const kelvin_at_zero_celsius = 273.15

// An open circuit reads as this.
pub const full_scale: u16 = 65_535

pub type Degrees = Decimal(2)

// The thermistor's rated range.
pub type Celsius = Degrees where -40 <= it <= 85

// Returns none outside the rated range, which means that the thermistor is open or shorted.
pub fn celsius(code: u16) -> Celsius? {
  if code == 0 or code == full_scale { return none }
  resistance_ratio = F64(code) / F64(full_scale - code)
  kelvin = 1.0 / (1.0 / nominal_kelvin + resistance_ratio.ln() / beta_kelvin)
  Celsius.of(try Degrees.from_float(kelvin - kelvin_at_zero_celsius, :half_even))
}

test celsius {
  0      => none
  1000   => none  // 165 degrees
  32_768 => 25.00
  50_296 => 0.00  // 3.3 times the nominal resistance
  65_000 => none  // -55 degrees
  65_535 => none
}
