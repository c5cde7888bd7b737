// Puts a section into words.
import ./cells { Span }
import ./decimals { Meters }
import ./flue { Air, Flue, Stretch }
import ./passages { Passage }
import ./section { Conditions, Section, is_wet_from_onset_up }
import ./temperature { to_float }

pub fn summary(section: Section) -> Text {
  claim result.ends_with(verdict(section))
  claim never panics
  claim terminates

  top_gas = section.top_cell().gas
  stove_gas = to_float(section.conditions.stove_gas)
  var text = "Flue: {describe(section.flue)}\n"
  text += "Fire: {describe_fire(section.conditions)}\n"
  if not section.flue.has_one_stretch() {
    for at, passage in section.passages { text += stretch_line(at + 1, passage) }
  }

  text += "Gas: {celsius(stove_gas)} at the stove, {celsius(top_gas)} at the top\n"
  text += "Coldest wall: {celsius(section.coldest_wall())}\n"
  text += "Dew point: {celsius(section.dew_point)}\n"
  text + verdict(section)
}

// Says where the wall is wet. The claims go by the cells alone, but for the bands among stretches.
fn verdict(section: Section) -> Text {
  claim if every cell in section.cells { not (cell.wall < section.dew_point) } {
    result == "Condensation onset: none\n"
  }

  claim every i, cell in section.cells {
    if section.is_lowest_wet(i) {
      result
        == "Condensation onset: {meters(cell.span.bottom)} (cell {i + 1} of {section.cells.size})\n"
          + if section.flue.has_one_stretch() {
            "Wet band: {meters(cell.span.bottom)} to {meters(section.flue.height())}\n"
          } else {
            band_lines(section)
          }
    }
  }

  proof if section.flue.has_one_stretch() { is_wet_from_onset_up(section) }
  onset = section.onset() else return "Condensation onset: none\n"
  bottom = section.cells[onset].span.bottom
  "Condensation onset: {meters(bottom)} (cell {onset + 1} of {section.cells.size})\n"
    + band_lines(section)
}

fn band_lines(section: Section) -> Text {
  claim result
    == section.bands
      .map(band => {
        (first, last) = (section.cells[band.first], section.cells[band.last])
        "Wet band: {meters(first.span.bottom)} to {meters(last.span.top)}\n"
      })
      .join("")

  section.bands.map(band => "Wet band: {describe_span(section.span_of(band))}\n").join("")
}

pub fn describe(flue: Flue) -> Text {
  build = if flue.has_one_stretch() {
    describe_build(flue.top_stretch())
  } else {
    "in {flue.stretches.size} stretches"
  }

  "{meters(flue.height())} high, {build}"
}

fn stretch_line(number: Int, passage: Passage) -> Text {
  stretch = passage.stretch
  "Stretch {number}: {describe_span(passage.span)}, {describe_build(stretch)}, "
    + "{describe_air(stretch.air)}, coldest wall {celsius(passage.coldest_wall())}\n"
}

fn describe_build(stretch: Stretch) -> Text {
  "{describe_liner(stretch)}, {describe_insulation(stretch)}"
}

pub fn describe_liner(stretch: Stretch) -> Text {
  "{stretch.diameter} mm bore, {stretch.liner.title}"
}

pub fn describe_insulation(stretch: Stretch) -> Text {
  if stretch.insulation == 0 { "no insulation" } else { "{stretch.insulation} mm of insulation" }
}

pub fn describe_air(air: Air) -> Text {
  match air {
    :outside => "outside"
    :indoors(room) => "indoors at {celsius(to_float(room))}"
  }
}

pub fn describe_span(span: Span) -> Text { "{meters(span.bottom)} to {meters(span.top)}" }

fn describe_fire(conditions: Conditions) -> Text {
  rate = conditions.burn_rate.text().without_trailing_zeros()
  moisture = conditions.moisture.text().without_trailing_zeros()
  outside = celsius(to_float(conditions.outside))
  "{rate} kg of wood an hour at {moisture}% moisture, {outside} outside"
}

pub fn meters(millimeters: Int) -> Text {
  "{Meters.units(millimeters).text().without_trailing_zeros()} m"
}

// Rounding first keeps a tiny negative number from printing as -0.0.
pub fn celsius(degrees: F64) -> Text { "{degrees.round_to(1).to_fixed(1)} °C" }
