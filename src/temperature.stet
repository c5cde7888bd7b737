// The temperatures that are given, which are exact to a tenth of a degree.
import ./combustion { Tenths }

pub type Celsius = Tenths where it >= -273.1, "can't be below absolute zero"

// The prover can follow this for every Celsius, and `F64(celsius)` only for small ones.
pub fn to_float(celsius: Celsius) -> F64 {
  claim -274.0 <= result <= 1e18

  F64(celsius.units) / 10.0
}

pub proof fn to_float_keeps_order(colder: Celsius, warmer: Celsius) {
  require colder <= warmer
  claim to_float(colder) <= to_float(warmer)
}
