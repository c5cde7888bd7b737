import ./samples { House, Sample, Stretched, clay_flue, insulated_flue, stretch, winter }

// By hand: the cooling length is 5,762 mm and the wall has 28.75% of the gas's excess, so it starts
// at 57.5 °C, and meets the dew point of 43.51 °C at 1,606 mm.
test "a bare clay flue is wet from the cell that crosses the dew point" {
  section = Section(clay_flue, winter, 100)
  expect section.onset() == 16
  expect section.bands == [Band { first: 16, last: 79 }]
}

test "an insulated flue stays dry" {
  section = Section(insulated_flue, winter, 100)
  expect section.onset() is none
  expect section.bands.is_empty()
}

test "gas at the outside temperature stays there" {
  section = Section(clay_flue, Conditions { ..winter, outside: -5.3, stove_gas: -5.3 }, 100)
  expect section.cells.all(cell => cell.gas == -5.3 and cell.wall == -5.3)
  expect section.onset() == 0
}

test "a wall exactly at the dew point is dry" {
  cell = Cell { span: Span { bottom: 0, top: 8000 }, gas: 90.0, wall: 45.0 }
  section = Section {
    flue: clay_flue,
    conditions: winter,
    cell_height: 8000,
    dew_point: 45.0,
    passages: [],
    cells: [cell],
    bands: [],
  }

  expect section.onset() is none
}

test "every cell lies on one exponential curve" (house: House) {
  section = house.section()
  cooling =
    section.flue.top_stretch().cooling(combustion.burn(house.moisture, house.burn_rate).flow)
  for cell in section.cells {
    excess = F64(house.rise) * (-F64(cell.span.top) / cooling.length_mm).exp()
    expect (cell.gas - F64(house.outside) - excess).abs() < 1e-8
    expect (cell.wall - F64(house.outside) - excess * cooling.wall_share).abs() < 1e-8
  }
}

test "coarse cells never hide a wet wall" (sample: Sample) {
  house = sample.house()
  coarse = house.section()
  fine = Section(coarse.flue, coarse.conditions, 1)
  expect coarse.onset() == fine.onset().map(millimeter => millimeter / house.cell_height)
}

test "any flue and fire give finite temperatures" (flue: Flue, conditions: Conditions) {
  section = samples.any_section(flue, conditions)
  expect section.cells.all(cell => cell.gas.is_finite() and cell.wall.is_finite())
}

test "a flue can dry out above a wet stretch, and be coldest or hottest anywhere" {
  section = Section(samples.twice_wet_flue, samples.hot_fire, 100)
  expect section.bands == [Band { first: 10, last: 14 }, Band { first: 65, last: 79 }]
  expect section.hottest_wall() == section.cells[15].wall

  lined_flue = samples.with_top(section.flue, stretch(8000, 225, :clay, 100, :outside))
  lined = Section(lined_flue, samples.hot_fire, 100)
  expect lined.coldest_wall() == lined.cells[14].wall
}

test "a stretch wets each cell that holds a millimeter of it, and none that it only touches" {
  (bottom, top, first, last) =
    each((2000, 3000, 2, 2), (1999, 3000, 1, 2), (2000, 3001, 2, 3), (2500, 2501, 2, 2))

  lower = [stretch(bottom, 150, :steel, 50, :indoors(20)), stretch(top, 150, :steel, 0, :outside)]
  section = Section(samples.with_lower(insulated_flue, lower), samples.hot_fire, 1000)
  expect section.bands == [Band { first, last }]
}

test "in air that's at least as warm, the gas keeps its temperature and the wall matches it" {
  room = stretch(4000, 150, :steel, 0, :indoors(each(45, 50)))
  section =
    Section(samples.with_lower(clay_flue, [room]), Conditions { ..winter, stove_gas: 45 }, 100)
  expect section.cells[..40].all(cell => cell.gas == 45.0 and cell.wall == 45.0)
  expect section.onset() == 40
}

test "a cell has the gas at its top, and the coldest wall of all its millimeters" (
  stretched: Stretched,
) {
  coarse = stretched.section()
  fine = Section(coarse.flue, coarse.conditions, 1)
  for cell in coarse.cells {
    millimeters = fine.cells[cell.span.bottom..cell.span.top]
    expect cell.gas == millimeters.last()?.gas
    expect cell.wall == millimeters.map(millimeter => millimeter.wall).min()
  }

  expect coarse.coldest_wall() == fine.coldest_wall()
  expect coarse.coldest_wall() == fine.cells.map(millimeter => millimeter.wall).min()
  for passage in coarse.passages {
    millimeters = fine.cells[passage.span.bottom..passage.span.top]
    expect passage.coldest_wall() == millimeters.map(millimeter => millimeter.wall).min()
  }
}

test "splitting a flue into stretches that are all alike changes no temperature" (
  stretched: Stretched,
) {
  house = stretched.sample.house()
  whole = house.section()
  split = house.section(stretched.lower().map(part => {
    stretch(part.top, house.diameter, house.liner, house.insulation, :outside)
  }))

  for at, cell in split.cells {
    expect (cell.gas - whole.cells[at].gas).abs() < 1e-8
    expect (cell.wall - whole.cells[at].wall).abs() < 1e-8
  }
}
