import ./samples { House, Sample, clay_flue, insulated_flue, winter }

// By hand: the cooling length is 5,762 mm and the wall has 28.75% of the gas's excess, so it starts
// at 57.5 °C, and meets the dew point of 43.51 °C at 1,606 mm.
test "a bare clay flue is wet from the cell that crosses the dew point" {
  section = Section(clay_flue, winter, 100)
  expect section.onset() == 16
  expect section.bands == [Band { first: 16, last: 79 }]
}

test "an insulated flue stays dry" {
  section = Section(insulated_flue, winter, 100)
  expect section.onset() is none
  expect section.bands.is_empty()
}

test "gas at the outside temperature stays there" {
  section = Section(clay_flue, Conditions { ..winter, outside: -5.3, stove_gas: -5.3 }, 100)
  expect section.cells.all(cell => cell.gas == -5.3 and cell.wall == -5.3)
  expect section.onset() == 0
}

test "a wall exactly at the dew point is dry" {
  cell = Cell { span: Span { bottom: 0, top: 8000 }, gas: 90.0, wall: 45.0 }
  section = Section {
    flue: clay_flue,
    conditions: winter,
    cell_height: 8000,
    dew_point: 45.0,
    cells: [cell],
    bands: [],
  }

  expect section.onset() is none
}

test "every cell lies on one exponential curve" (house: House) {
  section = house.section()
  cooling =
    section.flue.top_stretch().cooling(combustion.burn(house.moisture, house.burn_rate).flow)
  for cell in section.cells {
    excess = F64(house.rise) * (-F64(cell.span.top) / cooling.length_mm).exp()
    expect (cell.gas - F64(house.outside) - excess).abs() < 1e-8
    expect (cell.wall - F64(house.outside) - excess * cooling.wall_share).abs() < 1e-8
  }
}

test "coarse cells never hide a wet wall" (sample: Sample) {
  house = sample.house()
  coarse = house.section()
  fine = Section(coarse.flue, coarse.conditions, 1)
  expect coarse.onset() == fine.onset().map(millimeter => millimeter / house.cell_height)
}

// The cell height keeps the count small, whatever the flue's height is.
test "any flue and fire give finite temperatures" (flue: Flue, conditions: Conditions) {
  section = Section(flue, conditions, flue.height.ceil_div(7))
  expect section.cells.all(cell => cell.gas.is_finite() and cell.wall.is_finite())
}
