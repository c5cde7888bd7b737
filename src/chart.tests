import ./drawn { elements, height_of, is_at, row_of }
import ./picture
import ./samples { House, Sample, Stretched, clay_flue, stretch, winter }
import ./section { Conditions }
import ./temperature { Celsius }

const heights = Axis { low: 0, high: 8000, start: 800.0, end: 0.0 }
const degrees = Axis { low: 0, high: 200, start: 0.0, end: 200.0 }

// By hand, the gas is at 200 e^(-height / 5,762 mm), and the wall at 28.75% of that.
test "the gas is a line from the stove, and the wall is a staircase" {
  section = Section(clay_flue, winter, 4000)
  expect gas_points(section, steps_of(section), degrees, heights) == "200,800 99.89,400 49.89,0"
  expect wall_points(steps_of(section), degrees, heights) == "28.72,800 28.72,400 14.35,400 14.35,0"
}

// By hand, there are 535 dry cells and 2,132 wet ones, which six at a time make 90 steps and 356.
test "many cells are joined into steps that still cover the flue" {
  section = Section(clay_flue, winter, 3)
  steps = steps_of(section)
  expect steps.size == 446
  expect steps[0].span.bottom == 0 and steps[445].span.top == 8000
  expect steps[445].wall == section.top_cell().wall
  for i in 1..steps.size { expect steps[i].span.bottom == steps[i - 1].span.top }
}

test "both lines and the dew point stay on the chart" (house: House, stretched: Stretched) {
  for section in [house.section(), stretched.section()] {
    axis = temperature_axis(section)
    expect chart_left < axis.pixel(section.dew_point) < chart_right
    for cell in section.cells {
      expect chart_left <= axis.pixel(cell.wall) <= axis.pixel(cell.gas) <= chart_right
    }
  }
}

// A finished picture, with its temperatures read as a customer would: from the labels under it.
data Chart { svg: Text, labels: List<drawn.Element> }

fn chart_of(section: Section) -> Chart {
  svg = picture.draw(section)
  Chart { labels: elements(svg, "text").filter(text => text.text.ends_with("°")), svg }
}

fn Chart.degrees_at(self, x: F64) -> F64 {
  first = @labels[0]
  last = @labels[@labels.size - 1]
  share = (x - first.number("x")) / (last.number("x") - first.number("x"))
  first.amount("°") + share * (last.amount("°") - first.amount("°"))
}

// Allows a twentieth of a pixel, since the labels' places are rounded too.
fn Chart.shows(self, x: F64, temperature: F64) -> Bool {
  @degrees_at(x - 0.05) < temperature < @degrees_at(x + 0.05)
}

test "each temperature's label and line are at that temperature" (sample: Sample) {
  chart = chart_of(sample.house().section())
  lines = elements(chart.svg, "line").filter(line => line.has("y2", "646"))
  expect chart.labels.size >= 3 and lines.size == chart.labels.size
  for at, label in chart.labels {
    for x in [label.number("x"), lines[at].number("x1"), lines[at].number("x2")] {
      expect chart.shows(x, label.amount("°"))
    }
  }
}

test "a tick of more than five digits is written with a power of ten" {
  expect [-250, 0, 80_000, 100_000, 150_000].map(tick_text) == ["-250", "0", "80000", "1e5", "15e4"]
}

test "the dew point's line and label are at the dew point" (sample: Sample) {
  section = sample.house().section()
  chart = chart_of(section)
  line = drawn.named(chart.svg, "line", "dew-point")
  [label] = elements(chart.svg, "text").filter(text => text.text.starts_with("Dew point")) else {
    panic("the dew point should have one label")
  }

  expect label.text == "Dew point {section.dew_point.to_fixed(1)} °C"
  for x in [line.number("x1"), line.number("x2"), label.number("x")] {
    expect chart.shows(x, section.dew_point)
  }
}

test "the lines pass through each cell's gas and wall" (sample: Sample) {
  house = sample.house()
  section = House { ..house, height: min(house.height, 500 * house.cell_height) }.section()
  chart = chart_of(section)
  gas = drawn.named(chart.svg, "polyline", "gas").points()
  wall = drawn.named(chart.svg, "polyline", "wall").points()
  expect gas.size == section.cells.size + 1 and wall.size == 2 * section.cells.size
  expect chart.shows(gas[0].0, F64(section.conditions.stove_gas)) and is_at(gas[0].1, 0, section)
  for at, cell in section.cells {
    for ((x, y), temperature, millimeters) in [
      (gas[at + 1], cell.gas, cell.span.top),
      (wall[2 * at], cell.wall, cell.span.bottom),
      (wall[2 * at + 1], cell.wall, cell.span.top),
    ] {
      expect chart.shows(x, temperature) and is_at(y, millimeters, section)
    }
  }
}

test "a step of many cells shows its coldest, and is at most two pixels tall" {
  section = Section(samples.with_height(clay_flue, each(501, 1000, 1001, 8000)), winter, 1)
  chart = chart_of(section)
  corners = drawn.named(chart.svg, "polyline", "wall").points()
  var bottom = 0
  for step in corners.chunks(2) {
    top = height_of(step[1].1, section.flue.height())
    coldest = section.cells[bottom..top].map(cell => cell.wall).min() else panic("an empty step")
    expect is_at(step[0].1, bottom, section) and step[0].1 - step[1].1 < 2.011
    expect step.all(((x, _)) => chart.shows(x, coldest))
    bottom = top
  }

  expect bottom == section.flue.height()
}

test "the legend gives each line its own color" {
  svg = picture.draw(Section(clay_flue, winter, 100))
  for (id, name) in [("gas", "Flue gas"), ("wall", "Inner wall")] {
    color = drawn.named(svg, "polyline", id).get("stroke")
    sample = elements(svg.cut_text(name).0, "path").last() else panic("{name} has no sample")
    expect sample.get("stroke") == color
  }
}

// Returns the row of pixels at which the wall's line first goes below the dew point's.
fn crossing(svg: Str) -> F64? {
  dew_point = drawn.named(svg, "line", "dew-point").number("x1")
  corners = drawn.named(svg, "polyline", "wall").points()
  corners.first_where(((x, _)) => x < dew_point).map(((_, y)) => y)
}

test "the wall crosses the dew point at the onset, even with 1 mm cells" {
  section = Section(clay_flue, winter, 1)
  svg = picture.draw(section)
  expect svg.contains("Condensation starts 1.606 m above the stove")
  expect crossing(svg) is some(y) and is_at(y, 1606, section)
}

type FineCell = Int where 1 <= it <= 30

test "the wall's line has every cell on its own side of the dew point" (
  sample: Sample,
  cell_height: FineCell,
) {
  coarse = sample.house().section()
  section = Section(coarse.flue, coarse.conditions, cell_height)
  steps = steps_of(section)
  var at = 0
  for cell in section.cells {
    if cell.span.bottom == steps[at].span.top { at += 1 }
    expect steps[at].span.bottom <= cell.span.bottom and cell.span.top <= steps[at].span.top
    expect (steps[at].wall < section.dew_point) == (cell.wall < section.dew_point)
  }
}

test "the wall's line reaches a cold millimeter in the middle of a step" {
  lower = [stretch(4003, 150, :steel, 50, :outside), stretch(4004, 150, :steel, 0, :outside)]
  stove_gas = Celsius(each(60, 250, 600))  // So it's among wet cells, alone, or dry.
  flue = samples.with_lower(samples.insulated_flue, lower)
  section = Section(flue, Conditions { ..winter, stove_gas }, 1)
  chart = chart_of(section)
  corners = drawn.named(chart.svg, "polyline", "wall").points()
  expect corners.min_by(((x, _)) => x) is some((x, y))
    and chart.shows(x, section.cells[4003].wall)
    and (y - 389.8).abs() < 1.0
}

test "in stretches, the wall's line is below the dew point just where the cells are wet" (
  stretched: Stretched,
  cell_height: FineCell,
) {
  coarse = stretched.section()
  section = Section(coarse.flue, coarse.conditions, cell_height)
  chart = chart_of(section)
  dew_point = drawn.named(chart.svg, "line", "dew-point").number("x1")
  corners = drawn.named(chart.svg, "polyline", "wall").points()
  var first = 0
  for step in corners.chunks(2) {
    (x, y) = step[1]
    last = section.cells.partition_point(cell => {
      row_of(cell.span.top, section.flue.height()) > y + 0.006
    })

    run = section.cells[first..=last]
    expect is_at(step[0].1, run[0].span.bottom, section)
    expect chart.shows(x, run.map(cell => cell.wall).min() else panic("an empty step"))

    // A wall within a hundredth of a pixel of the dew point is drawn on its line.
    expect x == dew_point or run.all(cell => (cell.wall < section.dew_point) == (x < dew_point))
    first = last + 1
  }

  expect first == section.cells.size
}
