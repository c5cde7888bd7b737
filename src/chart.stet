// Draws the temperatures against height, beside the flue, with a key to the wall's colors.
import markup
import ./axis { Axis }
import ./layout { chart_left, chart_right }
import ./palette { Scale }
import ./report { celsius }
import ./section { Cell, Section }
import ./temperature { to_float }

// This is in pixels.
const dew_label_width = 124.0

// The key has one swatch for the dew point, and this many on each side of it.
const swatches_per_side = 50
const swatch_width = (chart_right - chart_left) / F64(2 * swatches_per_side)

// A longer label at an end of the key would meet the dew point's, so it goes a line lower.
const max_key_letters = 23

// A place on the key, counted from the dew point toward the hot end.
type Swatch = Int where -swatches_per_side <= it <= swatches_per_side

// This is about one for each row of pixels.
const max_steps = 500

// The axis follows the flue's own scale, whichever one the flue is shaded by.
pub fn draw(
  section: Section,
  own_scale: Scale,
  shading: Scale,
  heights: Axis,
  is_shared: Bool,
) -> Html {
  degrees = temperature_axis(section, own_scale)
  dew_point = degrees.pixel(section.dew_point)
  steps = steps_of(section)
  """
    {temperature_labels(degrees, heights)}
    <line id="dew-point" x1="{dew_point}" x2="{dew_point}" y1="{heights.end - 6.0}" y2="{heights.start}"
      stroke="#1f4788" stroke-width="1.5" stroke-dasharray="6 4"/>
    <text x="{dew_point}" y="{heights.end - 12.0}" text-anchor="{dew_label_anchor(dew_point)}"
      fill="#1f4788">Dew point {celsius(section.dew_point)}</text>
    <g fill="none" stroke-width="2" stroke-linejoin="round">
      <polyline id="gas" stroke="#b3261e" points="{gas_points(section, steps, degrees, heights)}"/>
      <polyline id="wall" stroke="#33302b" points="{wall_points(steps, degrees, heights)}"/>
    </g>
    {legend(layout.legend_baseline)}
    {color_key(shading, is_shared, layout.key_top)}
    """
}

// Keeps the dew point's label on the page, and clear of a band's, which may be just left of the
// chart.
fn dew_label_anchor(x: F64) -> Literal {
  if x - dew_label_width / 2.0 < chart_left { return "start" }
  if x + dew_label_width / 2.0 > layout.page_width { "end" } else { "middle" }
}

// Spans the gas as well as every color of the scale.
fn temperature_axis(section: Section, scale: Scale) -> Axis {
  claim never panics

  hottest = max(scale.hot, to_float(section.conditions.stove_gas))
  prove -274.0 <= scale.cold < hottest <= 1e18
  low = Int(scale.cold.floor())
  high = Int(hottest.ceil())
  prove low >= -1000
  prove high <= 2_000_000_000_000_000_000
  prove low < high
  Axis { low, high, start: chart_left, end: chart_right }
}

fn temperature_labels(degrees: Axis, heights: Axis) -> List<Html> {
  degrees.ticks().map(tick => {
    x = degrees.pixel(F64(tick))
    """
      <line x1="{x}" x2="{x}" y1="{heights.end}" y2="{heights.start + 6.0}" stroke="#e4e1da"/>
      <text x="{x}" y="{heights.start + 20.0}" text-anchor="middle">{tick_text(tick)}°</text>
      """
  })
}

// There's room for five digits between ticks, so 200,000 is written as 2e5.
fn tick_text(tick: Int) -> Text {
  digits = "{tick}"
  if digits.size <= 5 { return digits }
  leading = digits.trim_chars("0")
  "{leading}e{digits.size - leading.size}"
}

// Returns the cells, joined into taller ones if there are too many to see. Like a cell, a step has
// the gas at its top and its coldest wall. A dry cell is never joined to a wet one.
fn steps_of(section: Section) -> List<Cell> {
  cells_per_step = section.cells.size.ceil_div(max_steps)
  var steps = List<Cell>()
  for alike in section.cells.chunks_by(cell => cell.wall < section.dew_point) {
    for run in alike.chunks(cells_per_step) {
      var step = run[run.size - 1]
      step.span.bottom = run[0].span.bottom
      for cell in run { step.wall = min(step.wall, cell.wall) }
      steps.push(step)
    }
  }

  steps
}

fn gas_points(section: Section, steps: [Cell], degrees: Axis, heights: Axis) -> Text {
  var points = "{degrees.pixel(to_float(section.conditions.stove_gas))},{heights.start}"
  for step in steps {
    points += " {degrees.pixel(step.gas)},{heights.pixel(F64(step.span.top))}"
  }

  points
}

// A cell has one wall temperature, so this is a staircase, and it crosses the dew point at the
// ends of the bands.
fn wall_points(steps: [Cell], degrees: Axis, heights: Axis) -> Text {
  steps
    .map(step => {
      x = degrees.pixel(step.wall)
      "{x},{heights.pixel(F64(step.span.bottom))} {x},{heights.pixel(F64(step.span.top))}"
    })
    .join(" ")
}

fn legend(y: F64) -> Html {
  """
    <path d="M{chart_left} {y - 4.0}h24" stroke="#b3261e" stroke-width="2"/>
    <text x="{chart_left + 30.0}" y="{y}">Flue gas</text>
    <path d="M{chart_left + 110.0} {y - 4.0}h24" stroke="#33302b" stroke-width="2"/>
    <text x="{chart_left + 140.0}" y="{y}">Inner wall</text>
    """
}

// The key doesn't follow the chart's axis, on which hot gas would squeeze it. Each side of the dew
// point gets half of it, as in the palette, so its numbers have room.
fn color_key(scale: Scale, is_shared: Bool, top: F64) -> Html {
  swatches: List<Html> = List.filled_by(2 * swatches_per_side + 1, i => {
    swatch = i - swatches_per_side
    color = palette.css(scale.shade(key_wall(scale, swatch)))
    """
      <rect x="{key_x(swatch) - swatch_width / 2.0}" y="{top}" width="{swatch_width}" height="14"
        fill="{color}"/>
      """
  })

  // A wall may be beyond a shared scale. Its key says so even if none is, so that two keys match.
  (or_colder, or_hotter) = if is_shared { (" or colder", " or hotter") } else { ("", "") }
  """
    <text x="{chart_left}" y="{top - 8.0}">The flue is shaded by its inner wall, in these colors:</text>
    <g id="key" shape-rendering="crispEdges">{swatches}</g>
    <g id="key-numbers">
      {key_number(scale, -swatches_per_side, or_colder, top + 14.0, "start")}
      {key_number(scale, 0, "", top + 14.0, "middle")}
      {key_number(scale, swatches_per_side, or_hotter, top + 14.0, "end")}
    </g>
    """
}

fn key_number(scale: Scale, swatch: Swatch, suffix: Str, top: F64, anchor: Literal) -> Html {
  x = key_x(swatch)
  label = celsius(key_wall(scale, swatch)) + suffix
  baseline = top + if label.char_count() <= max_key_letters { 20.0 } else { 38.0 }
  """
    <line x1="{x}" x2="{x}" y1="{top}" y2="{top + 6.0}" stroke="#33302b"/>
    <text x="{x}" y="{baseline}" text-anchor="{anchor}">{label}</text>
    """
}

// Returns the middle of a swatch.
fn key_x(swatch: Swatch) -> F64 {
  (chart_left + chart_right) / 2.0 + F64(swatch) * swatch_width
}

// Returns the temperature that a swatch stands for.
fn key_wall(scale: Scale, swatch: Swatch) -> F64 {
  claim if swatch == -swatches_per_side { result == scale.cold }
  claim if swatch == 0 { result == scale.dew_point }
  claim if swatch == swatches_per_side { result == scale.hot }

  end = if swatch < 0 { scale.cold } else { scale.hot }
  share = F64(swatch.abs()) / F64(swatches_per_side)
  prove if swatch.abs() == swatches_per_side { share == 1.0 }
  prove if share == 1.0 {
    share * end == end and (1.0 - share) * scale.dew_point == 0.0
  }

  share * end + (1.0 - share) * scale.dew_point
}
