// Draws a section as an SVG picture, by putting its parts together where layout.stet says.
import markup
import ./axis { Axis }
import ./band_marks
import ./captions
import ./chart
import ./cutaway
import ./key
import ./layout { chart_right, grid_left, page_height, page_width }
import ./palette { Scale, Shading }
import ./report { meters }
import ./section { Section }
import ./surroundings

// The walls are shaded by `shared_scale`, or without one by a scale that spans them.
pub fn draw(section: Section, shared_scale: Scale? = none) -> Text {
  require if shared_scale is some(given) { given.dew_point == section.dew_point }
  claim never panics
  claim terminates

  // The walls, the deposits and the key all get the same scale.
  spec chosen = shading_for(section, shared_scale)
  claim before cutaway.stripes(_, used, _) { identical(used, chosen.scale) }
  claim before band_marks.draw(_, used, _) { identical(used, chosen.scale) }
  claim before key.draw(used) { identical(used, chosen) }

  heights = layout.heights(section.flue.height())
  shading = shading_for(section, shared_scale)
  margin = surroundings.margin(section)
  (left, width) = (0.0 - margin, page_width + margin)
  walls = section.passages.flat_map(passage => cutaway.rings(passage, heights))
  picture: Html = """
    <svg xmlns="http://www.w3.org/2000/svg" width="{width}" height="{page_height}"
      viewBox="{left} 0 {width} {page_height}"
      font-family="Helvetica, Arial, sans-serif" font-size="13" fill="#33302b">
    <title>{captions.headline(section)}</title>
    {cutaway.patterns}
    <rect width="{page_width}" height="{page_height}" fill="#fff"/>{surroundings.paper(margin, page_height)}
    {captions.heading(section, left + layout.caption_indent)}
    {height_labels(heights)}{surroundings.draw(section, heights)}
    {cutaway.stove}
    <g id="rings">{walls}</g>
    <g id="cells" shape-rendering="crispEdges">{cutaway.stripes(section, shading.scale, heights)}</g>
    {chart.draw(section, heights)}
    {key.draw(shading)}
    <g id="bands">{band_marks.draw(section, shading.scale, heights)}</g>
    {captions.warning(left + layout.caption_indent)}
    </svg>

    """

  picture.xml()
}

fn shading_for(section: Section, shared_scale: Scale?) -> Shading {
  claim result.is_shared == (shared_scale is not none)
  claim if shared_scale is some(given) { identical(result.scale, given) }

  // No wall is off either end of a flue's own colors, and they turn from wet to dry at the dew
  // point.
  claim if shared_scale is none {
    result.scale.dew_point == section.dew_point
      and every cell in section.cells { result.scale.cold <= cell.wall <= result.scale.hot }
  }

  if shared_scale is some(scale) { return Shading { scale, is_shared: true } }
  scale = Scale.spanning(section.coldest_wall(), section.dew_point, section.hottest_wall())
  Shading { scale, is_shared: false }
}

fn height_labels(heights: Axis) -> List<Html> {
  heights.ticks().map(height => {
    y = heights.pixel(F64(height))
    """
      <line x1="{grid_left}" x2="{chart_right}" y1="{y}" y2="{y}" stroke="#e4e1da"/>
      <text x="{layout.height_labels_right}" y="{y}" dy="4" text-anchor="end">{meters(height)}</text>
      """
  })
}
