// Draws a section as an SVG picture, by putting its parts together where layout.stet says.
import markup
import ./axis { Axis }
import ./band_marks
import ./captions
import ./chart
import ./cutaway
import ./layout { chart_right, grid_left, page_height, page_width }
import ./palette { Scale }
import ./report { meters }
import ./section { Section }
import ./surroundings

// The walls are shaded by `shared_scale`, or without one by a scale that spans them.
pub fn draw(section: Section, shared_scale: Scale? = none) -> Text {
  require if shared_scale is some(given) { given.dew_point == section.dew_point }
  claim never panics
  claim terminates

  // The walls, the deposits and the key all get the shared scale, and the chart's axis never does.
  spec shading = shared_scale else scale_for(section)
  claim before cutaway.stripes(_, used, _) { identical(used, shading) }
  claim before band_marks.draw(_, used, _) { identical(used, shading) }
  claim before chart.draw(_, for_axis, for_key, _, _) {
    identical(for_axis, scale_for(section)) and identical(for_key, shading)
  }

  heights = layout.heights(section.flue.height)
  own_scale = scale_for(section)
  scale = shared_scale else own_scale
  margin = surroundings.margin(section)
  (left, width) = (0.0 - margin, page_width + margin)
  walls = section.passages.flat_map(passage => cutaway.rings(passage, heights))
  picture: Html = """
    <svg xmlns="http://www.w3.org/2000/svg" width="{width}" height="{page_height}"
      viewBox="{left} 0 {width} {page_height}"
      font-family="Helvetica, Arial, sans-serif" font-size="13" fill="#33302b">
    <title>{captions.headline(section)}</title>
    {cutaway.patterns}
    <rect width="{page_width}" height="{page_height}" fill="#fff"/>{surroundings.paper(margin, page_height)}
    {captions.heading(section, left + layout.caption_indent)}
    {height_labels(heights)}{surroundings.draw(section, heights)}
    {cutaway.stove}
    <g id="rings">{walls}</g>
    <g id="cells" shape-rendering="crispEdges">{cutaway.stripes(section, scale, heights)}</g>
    {chart.draw(section, own_scale, scale, heights, is_shared: shared_scale is not none)}
    <g id="bands">{band_marks.draw(section, scale, heights)}</g>
    {captions.warning(left + layout.caption_indent)}
    </svg>

    """

  picture.xml()
}

fn scale_for(section: Section) -> Scale {
  // No wall is off either end of the colors, and they turn from wet to dry at the dew point.
  claim every cell in section.cells { result.cold <= cell.wall <= result.hot }
  claim result.dew_point == section.dew_point

  Scale.spanning(section.coldest_wall(), section.dew_point, section.hottest_wall())
}

fn height_labels(heights: Axis) -> List<Html> {
  heights.ticks().map(height => {
    y = heights.pixel(F64(height))
    """
      <line x1="{grid_left}" x2="{chart_right}" y1="{y}" y2="{y}" stroke="#e4e1da"/>
      <text x="{layout.height_labels_right}" y="{y}" dy="4" text-anchor="end">{meters(height)}</text>
      """
  })
}
