// Writes the picture's heading, which gives the answer, and the warning at its foot.
import markup
import ./layout { page_height }
import ./report { celsius, meters }
import ./section { Section }
import ./temperature { to_float }

// An average letter is no wider than this share of its font's size.
const letter_share_of_font = 0.55

pub fn headline(section: Section) -> Text {
  claim result.starts_with("No condensation")
    == every cell in section.cells { not (cell.wall < section.dew_point) }

  // No flue is called dry without saying when, since we only work out a steady fire in a warm one.
  claim if result.starts_with("No condensation") {
    result.ends_with(" in a steady fire, once the flue is warm")
  }

  claim every i, cell in section.cells {
    if section.is_lowest_wet(i) and i > 0 {
      result == "Condensation starts {meters(cell.span.bottom)} above the stove"
    }
  }

  claim if section.is_lowest_wet(0) { result == "Condensation starts at the bottom of the flue" }

  onset = section.onset() else return "No condensation in a steady fire, once the flue is warm"
  bottom = section.cells[onset].span.bottom
  if bottom == 0 { return "Condensation starts at the bottom of the flue" }
  "Condensation starts {meters(bottom)} above the stove"
}

pub fn heading(section: Section, x: F64) -> Html {
  conditions = section.conditions
  fire = "Gas leaves the stove at {celsius(to_float(conditions.stove_gas))}, "
    + "with {celsius(to_float(conditions.outside))} outside, "
    + "burning {F64(conditions.burn_rate)} kg of wood an hour at {F64(conditions.moisture)}% moisture"

  // Very long numbers get smaller type, to keep the line on the page.
  fire_size =
    min(14.0, (layout.max_caption_width / (letter_share_of_font * F64(fire.char_count()))).floor())
  """
    <text x="{x}" y="46" font-size="24" font-weight="bold">{headline(section)}</text>
    <text x="{x}" y="72" font-size="14">{report.describe(section.flue)}</text>
    <text x="{x}" y="92" font-size="{fire_size}">{fire}</text>
    """
}

// The customer sees only the picture, so it has to say what the answer leaves out.
pub fn warning(x: F64) -> Html {
  steady = "This shows a steady fire in a flue that has warmed through. Every flue needs sweeping."
  wetter = "More of the flue can be wet for hours after lighting, or when the stove is turned down."
  """
    <text x="{x}" y="{page_height - 40.0}" font-size="14">{steady}</text>
    <text x="{x}" y="{page_height - 20.0}" font-size="14">{wetter}</text>
    """
}
