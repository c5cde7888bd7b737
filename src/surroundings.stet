// Draws the air around each stretch, and its label, in a margin that's added left of the page.
import markup
import ./axis { Axis }
import ./flue { Air }
import ./layout { air_right, grid_left }
import ./passages { Passage }
import ./report
import ./section { Section }

// The margin's own layout, in pixels. A stretch's air is a panel behind the flue. It goes on left
// of the heights' labels, and leans up or down to meet its own label. Nine of those fit in the
// flue's height.
const lean_right = 24.0
const label_right = -30.0
const label_height = 54.0
const padding = 10.0
const page_padding = 20.0

// No line of a label has letters wider than this, on average.
const pixels_per_letter = 7.5

// Returns how much wider the page has to be.
pub fn margin(section: Section) -> F64 {
  if section.flue.has_one_stretch() { return 0.0 }

  var longest = 0
  for passage in section.passages {
    for line in label(passage) { longest = max(longest, line.char_count()) }
  }

  page_padding + (F64(longest) * pixels_per_letter).ceil() + 2.0 * padding - label_right
}

// This overlaps the page by a pixel, so that no seam shows.
pub fn paper(width: F64, height: F64) -> Html {
  if width == 0.0 { return "" }
  """
    <rect x="{-width}" width="{width + 1.0}" height="{height}" fill="#fff"/>
    """
}

pub fn draw(section: Section, heights: Axis) -> Html {
  if section.flue.has_one_stretch() { return "" }

  left = page_padding - margin(section)
  rows = heights.label_rows(section.passages.map(passage => passage.span), label_height)
  var panels = List<Html>()
  for at, passage in section.passages { panels.push(panel(passage, heights, left, rows[at])) }

  "<g id=\"stretches\">{panels}</g>"
}

fn label(passage: Passage) -> [Text; 3] {
  [
    "{report.describe_span(passage.span)}, {report.describe_air(passage.stretch.air)}",
    report.describe_liner(passage.stretch),
    report.describe_insulation(passage.stretch),
  ]
}

table fill_of(air: Air) -> Literal {
  :outside    => "#f0f6fb"
  :indoors(_) => "#fbe6c2"
}

fn panel(passage: Passage, heights: Axis, left: F64, row: F64) -> Html {
  (bottom, top) = (heights.pixel(F64(passage.span.bottom)), heights.pixel(F64(passage.span.top)))
  (low, high) = (row + label_height / 2.0 - 2.0, row - label_height / 2.0 + 2.0)
  outline = "{lean_right},{bottom} {label_right},{low} {left},{low} "
    + "{left},{high} {label_right},{high} {lean_right},{top}"
  fill = fill_of(passage.stretch.air)
  [place, liner, insulation] = label(passage)
  """
    <rect x="{grid_left}" y="{top}" width="{air_right - grid_left}"
      height="{(bottom - top).round_to(2)}" fill="{fill}" stroke="#b5afa3"/>
    <polygon points="{outline}" fill="{fill}" stroke="#b5afa3" stroke-linejoin="round"/>
    <text x="{left + padding}" y="{row - 11.0}" font-weight="bold">{place}</text>
    <text x="{left + padding}" y="{row + 4.0}">{liner}</text>
    <text x="{left + padding}" y="{row + 19.0}">{insulation}</text>
    """
}
