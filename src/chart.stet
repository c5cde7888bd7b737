// Draws the temperatures against height, beside the flue.
import markup
import ./axis { Axis }
import ./layout { chart_left, chart_right }
import ./palette { Scale }
import ./report { celsius }
import ./section { Cell, Section }
import ./temperature { Degrees, to_float }

// This is in pixels.
const dew_label_width = 124.0

// This is about one for each row of pixels.
const max_steps = 500

pub fn draw(section: Section, heights: Axis) -> Html {
  degrees = temperature_axis(section)
  dew_point = degrees.pixel(section.dew_point)
  steps = steps_of(section)
  """
    {temperature_labels(degrees, heights)}
    <line id="dew-point" x1="{dew_point}" x2="{dew_point}" y1="{heights.end - 6.0}" y2="{heights.start}"
      stroke="#1f4788" stroke-width="1.5" stroke-dasharray="6 4"/>
    <text x="{dew_point}" y="{heights.end - 12.0}" text-anchor="{dew_label_anchor(dew_point)}"
      fill="#1f4788">Dew point {celsius(section.dew_point)}</text>
    <g fill="none" stroke-width="2" stroke-linejoin="round">
      <polyline id="gas" stroke="#b3261e" points="{gas_points(section, steps, degrees, heights)}"/>
      <polyline id="wall" stroke="#33302b" points="{wall_points(steps, degrees, heights)}"/>
    </g>
    {legend(layout.legend_baseline)}
    """
}

// Keeps the dew point's label on the page, and clear of a band's, which may be just left of the
// chart.
fn dew_label_anchor(x: F64) -> Literal {
  if x - dew_label_width / 2.0 < chart_left { return "start" }
  if x + dew_label_width / 2.0 > layout.page_width { "end" } else { "middle" }
}

// Runs from the coldest wall to the gas at the stove, with the same room around the dew point as a
// flue's own scale has. --scale has no effect on it.
fn temperature_axis(section: Section) -> Axis {
  claim never panics

  stove_gas = to_float(section.conditions.stove_gas)
  range = Scale.spanning(section.coldest_wall(), section.dew_point, stove_gas)
  whole_degree_axis(range.cold, range.hot)
}

// This takes just two numbers, so that the prover can see that any Degrees fit in an Axis.
fn whole_degree_axis(cold: Degrees, hot: Degrees) -> Axis {
  require cold < hot
  claim never panics

  // Floats and Ints together are slow to prove. This step spares the prover a long search for why
  // both ends fit in an Int.
  prove -274.0 <= cold.floor() and hot.ceil() <= 1e18
  Axis { low: Int(cold.floor()), high: Int(hot.ceil()), start: chart_left, end: chart_right }
}

fn temperature_labels(degrees: Axis, heights: Axis) -> List<Html> {
  degrees.ticks().map(tick => {
    x = degrees.pixel(F64(tick))
    """
      <line x1="{x}" x2="{x}" y1="{heights.end}" y2="{heights.start + 6.0}" stroke="#e4e1da"/>
      <text x="{x}" y="{heights.start + 20.0}" text-anchor="middle">{tick_text(tick)}°</text>
      """
  })
}

// There's room for five digits between ticks, so 200,000 is written as 2e5.
fn tick_text(tick: Int) -> Text {
  digits = "{tick}"
  if digits.size <= 5 { return digits }
  leading = digits.trim_chars("0")
  "{leading}e{digits.size - leading.size}"
}

// Returns the cells, joined into taller ones if there are too many to see. Like a cell, a step has
// the gas at its top and its coldest wall. A dry cell is never joined to a wet one.
fn steps_of(section: Section) -> List<Cell> {
  cells_per_step = section.cells.size.ceil_div(max_steps)
  var steps = List<Cell>()
  for alike in section.cells.chunks_by(cell => cell.wall < section.dew_point) {
    for run in alike.chunks(cells_per_step) {
      var step = run[run.size - 1]
      step.span.bottom = run[0].span.bottom
      for cell in run { step.wall = min(step.wall, cell.wall) }
      steps.push(step)
    }
  }

  steps
}

fn gas_points(section: Section, steps: [Cell], degrees: Axis, heights: Axis) -> Text {
  var points = "{degrees.pixel(to_float(section.conditions.stove_gas))},{heights.start}"
  for step in steps {
    points += " {degrees.pixel(step.gas)},{heights.pixel(F64(step.span.top))}"
  }

  points
}

// A cell has one wall temperature, so this is a staircase, and it crosses the dew point at the
// ends of the bands.
fn wall_points(steps: [Cell], degrees: Axis, heights: Axis) -> Text {
  steps
    .map(step => {
      x = degrees.pixel(step.wall)
      "{x},{heights.pixel(F64(step.span.bottom))} {x},{heights.pixel(F64(step.span.top))}"
    })
    .join(" ")
}

fn legend(y: F64) -> Html {
  """
    <path d="M{chart_left} {y - 4.0}h24" stroke="#b3261e" stroke-width="2"/>
    <text x="{chart_left + 30.0}" y="{y}">Flue gas</text>
    <path d="M{chart_left + 110.0} {y - 4.0}h24" stroke="#33302b" stroke-width="2"/>
    <text x="{chart_left + 140.0}" y="{y}">Inner wall</text>
    """
}
