import ./samples { House, clay_flue, winter }

const heights = Axis { low: 0, high: 8000, start: 800.0, end: 0.0 }
const degrees = Axis { low: 0, high: 200, start: 0.0, end: 200.0 }

// By hand, the gas is at 200 e^(-height / 5,762 mm), and the wall at 28.75% of that.
test "the gas is a line from the stove, and the wall is a staircase" {
  section = Section(clay_flue, winter, 4000)
  expect gas_points(section, steps_of(section), degrees, heights) == "200,800 99.89,400 49.89,0"
  expect wall_points(steps_of(section), degrees, heights) == "28.72,800 28.72,400 14.35,400 14.35,0"
}

test "many cells are joined into steps that still cover the flue" {
  section = Section(clay_flue, winter, 3)
  steps = steps_of(section)
  expect steps.size == 445
  expect steps[0].span.bottom == 0 and steps[444].span.top == 8000
  expect steps[444].wall == section.top_cell().wall
  for i in 1..steps.size { expect steps[i].span.bottom == steps[i - 1].span.top }
}

test "both lines and the dew point stay on the chart" (house: House) {
  section = house.section()
  scale = Scale.spanning(section.top_cell().wall, section.dew_point, section.cells[0].wall)
  axis = temperature_axis(section, scale)
  expect left < axis.pixel(section.dew_point) < right
  for cell in section.cells {
    expect left <= axis.pixel(cell.wall) <= axis.pixel(cell.gas) <= right
  }
}
