test "dew points match the steam tables" {
  (celsius, mmhg) = each((30.0, 31.85), (40.0, 55.39), (60.0, 149.6), (100.0, 760.0))
  expect (dew_point(mmhg) - celsius).abs() < 0.1
}

// By hand: 1 kg of dry wood with 0.25 kg of water takes 510 mol of air, which weighs 14.9 kg with
// its own water. That gives 558 mol of gas, of which 48.7 are water, so the vapor is at 8.85 kPa.
test "seasoned wood matches a calculation by hand" {
  gas = burn(20, 2)
  expect (gas.dew_point - 43.5).abs() < 0.1
  expect (gas.flow - 1.6 * (1.25 + 14.87) / 3600.0).abs() < 1e-5
}

test "wetter wood always has a higher dew point, up to that of steam" {
  for tenths in 10..999 {
    drier = burn(Tenths.units(tenths), 2).dew_point
    wetter = burn(Tenths.units(tenths + 1), 2).dew_point
    expect 35.0 < drier < wetter < 100.0
  }
}

test "the burn rate changes the flow and not the dew point" (moisture: Moisture, rate: BurnRate) {
  gas = burn(moisture, rate)
  one_kg = burn(moisture, 1)
  expect gas.dew_point == one_kg.dew_point
  expect (gas.flow / one_kg.flow / F64(rate) - 1.0).abs() < 1e-12
}
