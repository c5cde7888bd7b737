// Puts a section into words.
import ./cells { Meters }
import ./flue { Flue }
import ./section { Section }

pub fn summary(section: Section) -> Text {
  top_gas = section.top_cell().gas
  stove_gas = F64(section.conditions.stove_gas)
  var text = "Flue: {describe(section.flue)}\n"
  text += "Gas: {celsius(stove_gas)} at the stove, {celsius(top_gas)} at the top\n"
  text += "Coldest wall: {celsius(section.coldest_wall())}\n"
  text += "Dew point: {celsius(section.dew_point)}\n"
  text += "Condensation onset: {describe_onset(section)}\n"
  for band in section.bands {
    span = section.span_of(band)
    text += "Wet band: {meters(span.bottom)} to {meters(span.top)}\n"
  }

  text
}

fn describe_onset(section: Section) -> Text {
  onset = section.onset() else return "none"
  "{meters(section.cells[onset].span.bottom)} (cell {onset + 1} of {section.cells.size})"
}

pub fn describe(flue: Flue) -> Text {
  insulation = if flue.insulation == 0 { "no" } else { "{flue.insulation} mm of" }
  "{meters(flue.height)} high, {flue.diameter} mm bore, {flue.liner.title}, {insulation} insulation"
}

pub fn meters(millimeters: Int) -> Text {
  "{Meters.units(millimeters).text().without_trailing_zeros()} m"
}

// Rounding first keeps a tiny negative number from printing as -0.0.
pub fn celsius(degrees: F64) -> Text { "{degrees.round_to(1).to_fixed(1)} °C" }
