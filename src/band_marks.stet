// Marks the wet bands on the picture.
import colors { Color }
import markup
import ./axis { Axis }
import ./cells { Span }
import ./cutaway { bar }
import ./layout {
  band_bar_left, band_bar_right, band_bar_width, bore_left, bore_right, chart_left, chart_right,
  grid_left,
}
import ./palette { Scale }
import ./report
import ./section { Section }

// This is in pixels.
const deposit_width = 9.0

// This makes a band at least 5 pixels tall.
const thinnest_bands_per_flue = 100

// Each band is a deposit on both faces of the liner, a bar beside the flue, lines and a label.
//
// A flue of one stretch has one band at most, which reaches the top, so it only needs a line where
// it starts. Among stretches, bands can be thin, end anywhere and crowd together. So each is drawn
// thick enough to see, has a line at both ends, and has a leader to a label that may have moved.
pub fn draw(section: Section, scale: Scale, heights: Axis) -> List<Html> {
  spans = section.bands.map(band => section.span_of(band))
  rows = heights.label_rows(spans, layout.band_label_height)
  var marks = List<Html>()
  for at, band in section.bands {
    span = spans[at]
    color = palette.css(palette.tint(scale.shade(section.cells[band.last].wall)))
    (shown, lines, label) = if section.flue.has_one_stretch() {
      (span, onset_line(span, heights), fixed_label(span, heights))
    } else {
      (thick_enough(span, heights), end_lines(span, heights), moved_label(span, heights, rows[at]))
    }

    marks.push("""
      {deposits(shown, heights, color)}
      {lines}
      {bar(band_bar_left, band_bar_width, shown, heights, color)}
      {label}
      """)
  }

  marks
}

// Returns the span, grown within the flue if it would be too thin to see.
fn thick_enough(span: Span, heights: Axis) -> Span {
  require 0 <= span.bottom < span.top <= heights.high

  size = span.top - span.bottom
  shown = max(size, heights.high.ceil_div(thinnest_bands_per_flue))
  bottom = (span.bottom - (shown - size) / 2).clamp(0, heights.high - shown)
  Span { bottom, top: bottom + shown }
}

fn deposits(span: Span, heights: Axis, color: Color) -> Html {
  """
    {bar(bore_left, deposit_width, span, heights, color)}
    {bar(bore_right - deposit_width, deposit_width, span, heights, color)}
    """
}

fn onset_line(span: Span, heights: Axis) -> Html {
  solid_line(heights.pixel(F64(span.bottom)), chart_right)
}

fn end_lines(span: Span, heights: Axis) -> Html {
  """
    {end_line(heights.pixel(F64(span.bottom)))}
    {end_line(heights.pixel(F64(span.top)))}
    """
}

// The line skips the bands' labels. On the chart it's dotted, so that it can't hide the wall's
// line.
fn end_line(y: F64) -> Html {
  """
    {solid_line(y, band_bar_right)}
    <line x1="{chart_left}" x2="{chart_right}" y1="{y}" y2="{y}" stroke="#33302b" stroke-dasharray="1 4"/>
    """
}

fn solid_line(y: F64, right: F64) -> Html {
  """
    <line x1="{grid_left}" x2="{right}" y1="{y}" y2="{y}" stroke="#33302b" stroke-width="1.5"/>
    """
}

// The words sit just above the band's middle, so that even a thin band's line passes under them.
fn fixed_label(span: Span, heights: Axis) -> Html {
  middle = (heights.pixel(F64(span.bottom)) + heights.pixel(F64(span.top))) / 2.0
  words(span, layout.band_label_left, middle - 21.0)
}

// The words are centered on `row`, and the leader runs there from the nearest point of the band.
fn moved_label(span: Span, heights: Axis, row: F64) -> Html {
  nearest = row.clamp(heights.pixel(F64(span.top)), heights.pixel(F64(span.bottom)))
  """
    <polyline points="{band_bar_right},{nearest} {layout.leader_right},{row}" stroke="#33302b"/>
    {words(span, layout.moved_label_left, row - 3.0)}
    """
}

// `y` is the baseline of the first of the two lines.
fn words(span: Span, x: F64, y: F64) -> Html {
  """
    <text y="{y}" stroke="#fff" stroke-width="5" paint-order="stroke">
      <tspan x="{x}" font-weight="bold">Creosote forms</tspan>
      <tspan x="{x}" dy="15">{report.describe_span(span)}</tspan>
    </text>
    """
}
