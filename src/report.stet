// Puts a section into words.
import ./cells { Meters }
import ./flue { Flue }
import ./section { Conditions, Section, is_wet_from_onset_up }
import ./temperature { to_float }

pub fn summary(section: Section) -> Text {
  claim result.ends_with(verdict(section))
  claim never panics
  claim terminates

  top_gas = section.top_cell().gas
  stove_gas = to_float(section.conditions.stove_gas)
  var text = "Flue: {describe(section.flue)}\n"
  text += "Fire: {describe_fire(section.conditions)}\n"
  text += "Gas: {celsius(stove_gas)} at the stove, {celsius(top_gas)} at the top\n"
  text += "Coldest wall: {celsius(section.coldest_wall())}\n"
  text += "Dew point: {celsius(section.dew_point)}\n"
  text + verdict(section)
}

// Says where the wall is wet. The claims go by the cells alone, and not by the bands.
fn verdict(section: Section) -> Text {
  claim if every cell in section.cells { not (cell.wall < section.dew_point) } {
    result == "Condensation onset: none\n"
  }

  claim every i, cell in section.cells {
    if section.is_lowest_wet(i) {
      result
        == "Condensation onset: {meters(cell.span.bottom)} (cell {i + 1} of {section.cells.size})\n"
          + "Wet band: {meters(cell.span.bottom)} to {meters(section.flue.height)}\n"
    }
  }

  proof is_wet_from_onset_up(section)
  onset = section.onset() else return "Condensation onset: none\n"
  bottom = section.cells[onset].span.bottom
  var text = "Condensation onset: {meters(bottom)} (cell {onset + 1} of {section.cells.size})\n"
  spec onset_line = text
  for at, band in section.bands {
    invariant if at == 0 {
      text == onset_line
    } else {
      text == onset_line + "Wet band: {meters(bottom)} to {meters(section.flue.height)}\n"
    }

    span = section.span_of(band)
    text += "Wet band: {meters(span.bottom)} to {meters(span.top)}\n"
  }

  text
}

pub fn describe(flue: Flue) -> Text {
  insulation = if flue.insulation == 0 { "no" } else { "{flue.insulation} mm of" }
  "{meters(flue.height)} high, {flue.diameter} mm bore, {flue.liner.title}, {insulation} insulation"
}

fn describe_fire(conditions: Conditions) -> Text {
  rate = conditions.burn_rate.text().without_trailing_zeros()
  moisture = conditions.moisture.text().without_trailing_zeros()
  outside = celsius(to_float(conditions.outside))
  "{rate} kg of wood an hour at {moisture}% moisture, {outside} outside"
}

pub fn meters(millimeters: Int) -> Text {
  "{Meters.units(millimeters).text().without_trailing_zeros()} m"
}

// Rounding first keeps a tiny negative number from printing as -0.0.
pub fn celsius(degrees: F64) -> Text { "{degrees.round_to(1).to_fixed(1)} °C" }
