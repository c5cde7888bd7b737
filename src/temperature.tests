test "a temperature becomes the nearest float" (tenths: i32) {
  celsius = Celsius.units(max(tenths, -2731))
  expect to_float(celsius) == F64(celsius)
}
