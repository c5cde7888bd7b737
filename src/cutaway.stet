// Draws the flue as if it were cut open: the stove, the rings of its wall, and the shaded bore.
import colors { Color }
import markup
import ./axis { Axis }
import ./cells { Span }
import ./flue { Material }
import ./layout { bore_left, bore_width, flue_center }
import ./palette { Scale }
import ./passages { Passage }
import ./section { Section }

// This is in pixels.
const min_ring_width = 3.0

// The rings' fills refer to these.
pub const patterns: Html = """
  <defs>
  <pattern id="brick" width="28" height="20" patternUnits="userSpaceOnUse">
    <rect width="28" height="20" fill="#b9a79b"/>
    <path d="M0 .5h28M0 10.5h28M7 0v10M21 10v10" stroke="#e6ded6"/>
  </pattern>
  <pattern id="wool" width="8" height="8" patternUnits="userSpaceOnUse">
    <rect width="8" height="8" fill="#dfe3b4"/>
    <path d="M0 0l8 8M8 0l-8 8" stroke="#b4ba78" stroke-width=".7"/>
  </pattern>
  </defs>
  """

pub const stove: Html = """
  <g transform="translate({flue_center} {layout.flue_bottom})">
    <path d="M-48 0h96v10h22v8h-6v72h-8v12h-10v-12h-92v12h-10v-12h-8v-72h-6v-8h22z"/>
    <rect x="-44" y="28" width="88" height="50" rx="6" fill="#17120e"/>
    <path d="M-2 72c-30 0-24-18-16-26c1 6 4 8 6 8c0-9 4-16 12-21c0 12 10 13 11 20c2-2 4-5 4-8c9 10 10 27-17 27z"
      fill="#f58a2e"/>
    <path d="M-1 72c-14 0-8-11 0-19c8 8 12 19 0 19z" fill="#fbd96b"/>
  </g>
  """

table fill_of(material: Material) -> Literal {
  :steel        => "#70767d"
  :clay         => "#8f6a55"
  :brick        => "url(#brick)"
  :pumice       => "#9a9a94"
  :mineral_wool => "url(#wool)"
}

// The rings are to scale with the bore, unless they'd be too wide to fit or too thin to see.
pub fn rings(passage: Passage, heights: Axis) -> List<Html> {
  layers = passage.stretch.rings()
  top = heights.pixel(F64(passage.span.top))
  height = (heights.pixel(F64(passage.span.bottom)) - top).round_to(2)
  pixels_per_mm = min(
    bore_width / F64(passage.stretch.diameter),
    layout.max_wall_width / layers.sum(ring => ring.thickness_mm),
  )

  var shapes = List<Html>(), inner = bore_width / 2.0
  for ring in layers {
    width = max(ring.thickness_mm * pixels_per_mm, min_ring_width).round()
    for x in [flue_center - inner - width, flue_center + inner] {
      shapes.push("""
        <rect x="{x}" y="{top}" width="{width}" height="{height}"
          fill="{fill_of(ring.material)}"/>
        """)
    }

    inner += width
  }

  shapes
}

// Neighbors of one color share a stripe, so a flue of many cells still makes a small file.
// Stripes that only met would let the paper show between them at some zooms. So each goes on to the
// flue's top, under those above it.
pub fn stripes(section: Section, scale: Scale, heights: Axis) -> List<Html> {
  section.cells.chunks_by(cell => palette.css(scale.shade(cell.wall))).map(run => {
    span = Span { bottom: run[0].span.bottom, top: section.flue.height() }
    color = palette.css(scale.shade(run[0].wall))
    bar(bore_left, bore_width, span, heights, color)
  })
}

// Draws a rectangle between the two heights of a span.
pub fn bar(x: F64, width: F64, span: Span, heights: Axis, color: Color) -> Html {
  top = heights.pixel(F64(span.top))
  height = (heights.pixel(F64(span.bottom)) - top).round_to(2)
  """
    <rect x="{x}" y="{top}" width="{width}" height="{height}" fill="{color}"/>
    """
}
