// Draws a section as an SVG picture.
import colors { Color }
import markup
import ./axis { Axis }
import ./captions
import ./cells { Span }
import ./chart
import ./cutaway
import ./layout {
  band_bar_left, band_bar_right, band_bar_width, bore_left, bore_right, chart_left, chart_right,
  grid_left, page_height, page_width,
}
import ./palette { Scale }
import ./report { meters }
import ./section { Section }
import ./surroundings

// This is in pixels.
const deposit_width = 9.0

// This makes a band at least 5 pixels tall.
const thinnest_bands_per_flue = 100

// The walls are shaded by `shared_scale`, or without one by a scale that spans them.
pub fn draw(section: Section, shared_scale: Scale? = none) -> Text {
  require if shared_scale is some(given) { given.is_drawable_at(section.dew_point) }
  claim never panics
  claim terminates

  // The walls, the deposits and the key all get the shared scale, and the chart's axis never does.
  spec shading = shared_scale else scale_for(section)
  claim before cutaway.stripes(_, used, _) { identical(used, shading) }
  claim before band_marks(_, used, _) { identical(used, shading) }
  claim before chart.draw(_, for_axis, for_key, _, _) {
    identical(for_axis, scale_for(section)) and identical(for_key, shading)
  }

  heights = layout.heights(section.flue.height)
  own_scale = scale_for(section)
  scale = shared_scale else own_scale
  margin = surroundings.margin(section)
  (left, width) = (0.0 - margin, page_width + margin)
  walls = section.passages.flat_map(passage => cutaway.rings(passage, heights))
  picture: Html = """
    <svg xmlns="http://www.w3.org/2000/svg" width="{width}" height="{page_height}"
      viewBox="{left} 0 {width} {page_height}"
      font-family="Helvetica, Arial, sans-serif" font-size="13" fill="#33302b">
    <title>{captions.headline(section)}</title>
    {cutaway.patterns}
    <rect width="{page_width}" height="{page_height}" fill="#fff"/>{surroundings.paper(margin, page_height)}
    {captions.heading(section, left + layout.caption_indent)}
    {height_labels(heights)}{surroundings.draw(section, heights)}
    {cutaway.stove}
    <g id="rings">{walls}</g>
    <g id="cells" shape-rendering="crispEdges">{cutaway.stripes(section, scale, heights)}</g>
    {chart.draw(section, own_scale, scale, heights, is_shared: shared_scale is not none)}
    <g id="bands">{band_marks(section, scale, heights)}</g>
    {captions.warning(left + layout.caption_indent)}
    </svg>

    """

  picture.xml()
}

fn scale_for(section: Section) -> Scale {
  // No wall is off either end of the colors, and they turn from wet to dry at the dew point.
  claim every cell in section.cells { result.cold <= cell.wall <= result.hot }
  claim result.is_drawable_at(section.dew_point)

  Scale.spanning(section.coldest_wall(), section.dew_point, section.hottest_wall())
}

fn height_labels(heights: Axis) -> List<Html> {
  heights.ticks().map(height => {
    y = heights.pixel(F64(height))
    """
      <line x1="{grid_left}" x2="{chart_right}" y1="{y}" y2="{y}" stroke="#e4e1da"/>
      <text x="{layout.height_labels_right}" y="{y}" dy="4" text-anchor="end">{meters(height)}</text>
      """
  })
}

// Each band is a deposit on both faces of the liner, with a line across the flue where it starts.
fn band_marks(section: Section, scale: Scale, heights: Axis) -> List<Html> {
  spans = section.bands.map(band => section.span_of(band))
  rows = heights.label_rows(spans, layout.band_label_height)
  var marks = List<Html>()
  for at, band in section.bands {
    color = palette.css(palette.tint(scale.shade(section.cells[band.last].wall)))
    marks.push(
      if section.flue.lower.is_empty() {
        band_to_the_top(spans[at], heights, color)
      } else {
        band_among_stretches(spans[at], heights, color, rows[at])
      }
    )
  }

  marks
}

fn band_to_the_top(span: Span, heights: Axis, color: Color) -> Html {
  bottom = heights.pixel(F64(span.bottom))
  middle = (bottom + heights.pixel(F64(span.top))) / 2.0
  """
    {deposits(span, heights, color)}
    <line x1="{grid_left}" x2="{chart_right}" y1="{bottom}" y2="{bottom}" stroke="#33302b" stroke-width="1.5"/>
    {cutaway.bar(band_bar_left, band_bar_width, span, heights, color)}
    {band_label(span, layout.band_label_left, middle - 21.0)}
    """
}

// This band may be thin, and may end anywhere, so it has a line at each end and one to its label.
fn band_among_stretches(span: Span, heights: Axis, color: Color, row: F64) -> Html {
  (bottom, top) = (heights.pixel(F64(span.bottom)), heights.pixel(F64(span.top)))
  shown = thick_enough(span, heights)
  """
    {deposits(shown, heights, color)}
    {band_end(bottom)}
    {band_end(top)}
    {cutaway.bar(band_bar_left, band_bar_width, shown, heights, color)}
    <polyline points="{band_bar_right},{row.clamp(top, bottom)} {layout.leader_right},{row}" stroke="#33302b"/>
    {band_label(span, layout.moved_label_left, row - 3.0)}
    """
}

// The line skips the bands' labels. On the chart it's dotted, so that it can't hide the wall's
// line.
fn band_end(y: F64) -> Html {
  """
    <line x1="{grid_left}" x2="{band_bar_right}" y1="{y}" y2="{y}" stroke="#33302b" stroke-width="1.5"/>
    <line x1="{chart_left}" x2="{chart_right}" y1="{y}" y2="{y}" stroke="#33302b" stroke-dasharray="1 4"/>
    """
}

// Returns the span, grown within the flue if it would be too thin to see.
fn thick_enough(span: Span, heights: Axis) -> Span {
  require 0 <= span.bottom < span.top <= heights.high

  size = span.top - span.bottom
  shown = max(size, heights.high.ceil_div(thinnest_bands_per_flue))
  bottom = (span.bottom - (shown - size) / 2).clamp(0, heights.high - shown)
  Span { bottom, top: bottom + shown }
}

fn deposits(span: Span, heights: Axis, color: Color) -> Html {
  """
    {cutaway.bar(bore_left, deposit_width, span, heights, color)}
    {cutaway.bar(bore_right - deposit_width, deposit_width, span, heights, color)}
    """
}

fn band_label(span: Span, x: F64, y: F64) -> Html {
  """
    <text y="{y}" stroke="#fff" stroke-width="5" paint-order="stroke">
      <tspan x="{x}" font-weight="bold">Creosote forms</tspan>
      <tspan x="{x}" dy="15">{report.describe_span(span)}</tspan>
    </text>
    """
}
