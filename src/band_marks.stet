// Marks the wet bands on the picture.
import colors { Color }
import markup
import ./axis { Axis }
import ./cells { Span }
import ./cutaway { bar }
import ./layout {
  band_bar_left, band_bar_right, band_bar_width, bore_left, bore_right, chart_left, chart_right,
  grid_left,
}
import ./palette { Scale }
import ./report
import ./section { Section }

// This is in pixels.
const deposit_width = 9.0

// This makes a band at least 5 pixels tall.
const thinnest_bands_per_flue = 100

// Each band is a deposit on both faces of the liner, with a line across the flue where it starts.
pub fn draw(section: Section, scale: Scale, heights: Axis) -> List<Html> {
  spans = section.bands.map(band => section.span_of(band))
  rows = heights.label_rows(spans, layout.band_label_height)
  var marks = List<Html>()
  for at, band in section.bands {
    color = palette.css(palette.tint(scale.shade(section.cells[band.last].wall)))
    marks.push(
      if section.flue.lower.is_empty() {
        band_to_the_top(spans[at], heights, color)
      } else {
        band_among_stretches(spans[at], heights, color, rows[at])
      }
    )
  }

  marks
}

fn band_to_the_top(span: Span, heights: Axis, color: Color) -> Html {
  bottom = heights.pixel(F64(span.bottom))
  middle = (bottom + heights.pixel(F64(span.top))) / 2.0
  """
    {deposits(span, heights, color)}
    <line x1="{grid_left}" x2="{chart_right}" y1="{bottom}" y2="{bottom}" stroke="#33302b" stroke-width="1.5"/>
    {bar(band_bar_left, band_bar_width, span, heights, color)}
    {band_label(span, layout.band_label_left, middle - 21.0)}
    """
}

// This band may be thin, and may end anywhere, so it has a line at each end and one to its label.
fn band_among_stretches(span: Span, heights: Axis, color: Color, row: F64) -> Html {
  (bottom, top) = (heights.pixel(F64(span.bottom)), heights.pixel(F64(span.top)))
  shown = thick_enough(span, heights)
  """
    {deposits(shown, heights, color)}
    {band_end(bottom)}
    {band_end(top)}
    {bar(band_bar_left, band_bar_width, shown, heights, color)}
    <polyline points="{band_bar_right},{row.clamp(top, bottom)} {layout.leader_right},{row}" stroke="#33302b"/>
    {band_label(span, layout.moved_label_left, row - 3.0)}
    """
}

// The line skips the bands' labels. On the chart it's dotted, so that it can't hide the wall's
// line.
fn band_end(y: F64) -> Html {
  """
    <line x1="{grid_left}" x2="{band_bar_right}" y1="{y}" y2="{y}" stroke="#33302b" stroke-width="1.5"/>
    <line x1="{chart_left}" x2="{chart_right}" y1="{y}" y2="{y}" stroke="#33302b" stroke-dasharray="1 4"/>
    """
}

// Returns the span, grown within the flue if it would be too thin to see.
fn thick_enough(span: Span, heights: Axis) -> Span {
  require 0 <= span.bottom < span.top <= heights.high

  size = span.top - span.bottom
  shown = max(size, heights.high.ceil_div(thinnest_bands_per_flue))
  bottom = (span.bottom - (shown - size) / 2).clamp(0, heights.high - shown)
  Span { bottom, top: bottom + shown }
}

fn deposits(span: Span, heights: Axis, color: Color) -> Html {
  """
    {bar(bore_left, deposit_width, span, heights, color)}
    {bar(bore_right - deposit_width, deposit_width, span, heights, color)}
    """
}

fn band_label(span: Span, x: F64, y: F64) -> Html {
  """
    <text y="{y}" stroke="#fff" stroke-width="5" paint-order="stroke">
      <tspan x="{x}" font-weight="bold">Creosote forms</tspan>
      <tspan x="{x}" dy="15">{report.describe_span(span)}</tspan>
    </text>
    """
}
