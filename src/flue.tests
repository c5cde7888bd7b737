import ./combustion { BurnRate, Moisture }

fn six_inch(liner: Liner, insulation: Insulation) -> Stretch {
  Stretch { top: 8000, diameter: 150, liner, insulation, air: :outside }
}

// By hand, in m K/W: 0.5305 inside, 0.0001 of steel, 0.7586 of wool and 0.0689 outside.
test "an insulated steel flue matches a calculation by hand" {
  cooling = six_inch(:steel, 25).cooling(0.007)
  expect (cooling.length_mm - 7560.0 * 1.3581).abs() < 2.0
  expect (cooling.wall_share - 0.8276 / 1.3581).abs() < 1e-3
}

// By hand, Re is 18,453 and Nu is 46.95, so the coefficient is 10.64 W/(m² K). In m K/W that's
// 0.1994 inside, with 0.0290 of clay, 0.1487 of brick and 0.0364 outside.
test "fast gas in a clay liner matches a calculation by hand" {
  cooling = six_inch(:clay, 0).cooling(0.05)
  expect (cooling.length_mm - 54000.0 * 0.4135).abs() < 10.0
  expect (cooling.wall_share - 0.2141 / 0.4135).abs() < 1e-3
}

// By hand, Re is 1,107, which counts as 2,300. So Nu is 7.344, and the coefficient 4.994 W/(m² K).
test "slow gas in a narrow bore matches a calculation by hand" {
  expect (inner_coefficient(0.05, 0.001) - 4.994).abs() < 1e-3
}

test "more insulation keeps both the gas and the wall warmer" {
  liner = each(Liner.all)
  for thickness in 0..200 {
    thin = six_inch(liner, thickness).cooling(0.007)
    thick = six_inch(liner, thickness + 1).cooling(0.007)
    expect thick.length_mm > thin.length_mm and thick.wall_share > thin.wall_share
  }
}

test "the gas keeps 1/e of its excess over one cooling length" {
  cooling = Cooling { length_mm: 5000.0, wall_share: 0.5 }
  expect (cooling.kept_over(5000) - 0.367879).abs() < 1e-6
}

test "any stretch and fire have a finite cooling length" (
  stretch: Stretch,
  moisture: Moisture,
  rate: BurnRate,
) {
  cooling = stretch.cooling(combustion.burn(moisture, rate).flow)
  expect cooling.length_mm > 0.0 and cooling.length_mm.is_finite()
  expect cooling.kept_over(stretch.top) <= cooling.kept_over(1)
}

test "the insulation goes between the liner and the brick" {
  expect six_inch(:clay, 25).rings().map(ring => ring.material) == [:clay, :mineral_wool, :brick]
  expect six_inch(:steel, 0).rings() == [Ring { material: :steel, thickness_mm: 0.5 }]
}

// By hand, in m K/W. A ring has ln(outer / inner) / (2π k), and the outside 1 / (23 π diameter).
test "each liner's wall matches a calculation by hand" {
  (liner, insulation, of_liner, of_wool, of_brick, of_outside) = each(
    (Liner.steel, 0, 0.000066, 0.0, 0.0, 0.091653),
    (Liner.steel, 25, 0.000066, 0.758705, 0.0, 0.068854),
    (Liner.flexible, 0, 0.000026, 0.0, 0.168262, 0.039496),
    (Liner.flexible, 25, 0.000026, 0.761336, 0.137699, 0.034564),
    (Liner.clay, 0, 0.029017, 0.0, 0.148654, 0.036420),
    (Liner.clay, 25, 0.029017, 0.650208, 0.124480, 0.032185),
    (Liner.pumice, 0, 0.228930, 0.0, 0.137897, 0.034599),
    (Liner.pumice, 25, 0.228930, 0.591907, 0.116936, 0.030755),
    (Liner.unlined, 0, 0.168565, 0.0, 0.0, 0.039542),
    (Liner.unlined, 25, 0.168565, 0.354203, 0.0, 0.034599),
  )

  cooling = six_inch(liner, insulation).cooling(0.007)
  wall = cooling.wall_share * cooling.length_mm / 7560.0
  expect (wall - (of_liner + of_wool + of_brick + of_outside)).abs() < 2e-6
}

// By hand, in m K/W: 0.5305 inside, 0.0001 of steel and 1 / (8 π 0.151) = 0.2635 outside.
test "bare steel indoors matches a calculation by hand" {
  cooling = Stretch { ..six_inch(:steel, 0), air: :indoors(20) }.cooling(0.007)
  expect (cooling.length_mm - 7560.0 * 0.7941).abs() < 2.0
  expect (cooling.wall_share - 0.2636 / 0.7941).abs() < 1e-3
}

test "a flue is as high as its top stretch" {
  pipe = Stretch { top: 1500, diameter: 125, liner: :steel, insulation: 0, air: :indoors(20) }
  flue = Flue { stretches: [pipe, six_inch(:clay, 25)] }
  expect flue.top_stretch() == six_inch(:clay, 25) and flue.height() == 8000
  expect not flue.has_one_stretch() and Flue { stretches: [flue.top_stretch()] }.has_one_stretch()
}
