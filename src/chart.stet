// Draws the temperatures against height, beside the flue, with a key to the wall's colors.
import markup
import ./axis { Axis }
import ./palette { Scale }
import ./report { celsius }
import ./section { Cell, Section, to_float }

// The layout, in pixels.
const left = 470.0
const right = 870.0
const dew_label_width = 124.0
const key_swatches = 100

// This is about one for each row of pixels.
const max_steps = 500

pub fn draw(section: Section, scale: Scale, heights: Axis) -> Html {
  require -274.0 <= scale.cold and scale.hot <= 1e18

  degrees = temperature_axis(section, scale)
  dew_point = degrees.pixel(section.dew_point)
  steps = steps_of(section)

  // A band's label may be just left of the chart, so the dew point's stays over the chart.
  anchor: Literal = if dew_point - dew_label_width / 2.0 < left { "start" } else { "middle" }
  """
    {temperature_labels(degrees, heights)}
    <line id="dew-point" x1="{dew_point}" x2="{dew_point}" y1="{heights.end - 6.0}" y2="{heights.start}"
      stroke="#1f4788" stroke-width="1.5" stroke-dasharray="6 4"/>
    <text x="{dew_point}" y="{heights.end - 12.0}" text-anchor="{anchor}"
      fill="#1f4788">Dew point {celsius(section.dew_point)}</text>
    <g fill="none" stroke-width="2" stroke-linejoin="round">
      <polyline id="gas" stroke="#b3261e" points="{gas_points(section, steps, degrees, heights)}"/>
      <polyline id="wall" stroke="#33302b" points="{wall_points(steps, degrees, heights)}"/>
    </g>
    <g transform="translate(0 {heights.start})">
      <g id="key" shape-rendering="crispEdges">{color_key(scale, degrees)}</g>
      <g transform="translate({left} 68)">
        <path d="M0 -4h24" stroke="#b3261e" stroke-width="2"/><text x="30">Flue gas</text>
        <path d="M110 -4h24" stroke="#33302b" stroke-width="2"/><text x="140">Inner wall</text>
        <text y="22">The flue is shaded by its inner wall, in the colors of the bar.</text>
      </g>
    </g>
    """
}

// Spans the gas as well as every color of the scale.
fn temperature_axis(section: Section, scale: Scale) -> Axis {
  require -274.0 <= scale.cold and scale.hot <= 1e18
  claim never panics

  hottest = max(scale.hot, to_float(section.conditions.stove_gas))
  prove -274.0 <= scale.cold < hottest <= 1e18
  low = Int(scale.cold.floor())
  high = Int(hottest.ceil())
  prove low >= -1000
  prove high <= 2_000_000_000_000_000_000
  prove low < high
  Axis { low, high, start: left, end: right }
}

fn temperature_labels(degrees: Axis, heights: Axis) -> List<Html> {
  degrees.ticks().map(tick => {
    x = degrees.pixel(F64(tick))
    """
      <line x1="{x}" x2="{x}" y1="{heights.end}" y2="{heights.start + 24.0}" stroke="#e4e1da"/>
      <text x="{x}" y="{heights.start + 38.0}" text-anchor="middle">{tick}°</text>
      """
  })
}

// Returns the cells, joined into taller ones if there are too many to see. A dry cell is never
// joined to a wet one.
fn steps_of(section: Section) -> List<Cell> {
  cells_per_step = section.cells.size.ceil_div(max_steps)
  var steps = List<Cell>()
  for stretch in section.cells.chunks_by(cell => cell.wall < section.dew_point) {
    for run in stretch.chunks(cells_per_step) {
      var step = run[run.size - 1]
      step.span.bottom = run[0].span.bottom
      steps.push(step)
    }
  }

  steps
}

fn gas_points(section: Section, steps: [Cell], degrees: Axis, heights: Axis) -> Text {
  var points = "{degrees.pixel(to_float(section.conditions.stove_gas))},{heights.start}"
  for step in steps {
    points += " {degrees.pixel(step.gas)},{heights.pixel(F64(step.span.top))}"
  }

  points
}

// A cell has one wall temperature, so this is a staircase, and it crosses the dew point at the
// bottom of the first wet cell.
fn wall_points(steps: [Cell], degrees: Axis, heights: Axis) -> Text {
  steps
    .map(step => {
      x = degrees.pixel(step.wall)
      "{x},{heights.pixel(F64(step.span.bottom))} {x},{heights.pixel(F64(step.span.top))}"
    })
    .join(" ")
}

fn color_key(scale: Scale, degrees: Axis) -> List<Html> {
  each_swatch = (scale.hot - scale.cold) / F64(key_swatches)
  List.filled_by(key_swatches, i => {
    wall = scale.cold + F64(i) * each_swatch
    x = degrees.pixel(wall)
    width = (degrees.pixel(wall + each_swatch) - x).round_to(2)
    color = palette.css(scale.shade(wall + each_swatch / 2.0))
    """
      <rect x="{x}" y="6" width="{width}" height="14" fill="{color}"/>
      """
  })
}
