// The temperatures that are given, and those that are worked out from them.
import ./decimals { Tenths }

// A temperature that's given, which is exact to a tenth of a degree.
pub type Celsius = Tenths where it >= -273.1, "can't be below absolute zero"

// A temperature that's worked out, in °C. The range holds every Celsius, from absolute zero to
// about 9.2e17, with both ends rounded outward. It keeps out NaN and infinity, and lets the chart
// count whole degrees in an Int.
pub type Degrees = F64 where -274.0 <= it <= 1e18

// The prover can follow this for every Celsius, and `F64(celsius)` only for small ones.
pub fn to_float(celsius: Celsius) -> F64 {
  claim -274.0 <= result <= 1e18

  F64(celsius.units) / 10.0
}

pub proof fn to_float_keeps_order(colder: Celsius, warmer: Celsius) {
  require colder <= warmer
  claim to_float(colder) <= to_float(warmer)
}
