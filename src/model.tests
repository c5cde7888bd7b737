// A plain version of the whole command, for tests to compare it with.
//
// It shares no code or constant with the program, on purpose. It works in millimeters and grams,
// takes the wall at every millimeter from the exponential curve, and looks for wet cells one by
// one.
import math { pi }
import ./flue { Liner, Stretch }
import ./samples { House }

// Returns all that the command should print.
pub fn answer(house: House, lower: [Stretch] = []) -> Text {
  (dew_point, grams_a_second) = fire(house)
  rest = samples.stretch(house.height, house.diameter, house.liner, house.insulation, :outside)

  // The wall at the top of each millimeter.
  var walls = List<F64>(), gas = F64(house.outside + house.rise), stretch_lines = ""
  for at, stretch in lower + [rest] {
    (air, outer_coefficient, place) = match stretch.air {
      :outside => (F64(house.outside), 23.0, "outside")
      :indoors(room) => (F64(room), 8.0, "indoors at {room} °C")
    }

    inside = inside_resistance(F64(stretch.diameter), grams_a_second)
    total = inside + wall_resistance(stretch, outer_coefficient)
    (bottom, excess) = (walls.size, gas - air)
    for risen in 1..=stretch.top - bottom {
      if excess > 0.0 {
        gas = air + excess * (-F64(risen) / 1000.0 / (1.08 * grams_a_second * total)).exp()
      }

      walls.push(if excess > 0.0 { gas - (gas - air) * inside / total } else { gas })
    }

    stretch_lines += "Stretch {at + 1}: {meters(bottom)} to {meters(stretch.top)}, "
      + "{build(stretch)}, {place}, coldest wall {coldest(walls[bottom..])} °C\n"
  }

  wood = "{F64(house.burn_rate)} kg of wood an hour at {F64(house.moisture)}% moisture"
  flue = if lower.is_empty() { build(rest) } else { "in {lower.size + 1} stretches" }
  wet = walls.chunks(house.cell_height).map(cell => cell.any(wall => wall < dew_point))
  [
    "Flue: {meters(house.height)} high, {flue}\n",
    "Fire: {wood}, {house.outside} °C outside\n",
    if lower.is_empty() { "" } else { stretch_lines },
    "Gas: {house.outside + house.rise} °C at the stove, {degrees(gas)} °C at the top\n",
    "Coldest wall: {coldest(walls)} °C\n",
    "Dew point: {degrees(dew_point)} °C\n",
    verdict(wet, house),
  ].join("")
}

fn verdict(wet: [Bool], house: House) -> Text {
  first = wet.find(true) else return "Condensation onset: none\n"
  onset = meters(first * house.cell_height)
  var text = "Condensation onset: {onset} (cell {first + 1} of {wet.size})\n"
  for at, is_wet in wet {
    (bottom, top) = (at * house.cell_height, min((at + 1) * house.cell_height, house.height))
    if is_wet and wet.get(at - 1) != true { text += "Wet band: {meters(bottom)}" }
    if is_wet and wet.get(at + 1) != true { text += " to {meters(top)}\n" }
  }

  text
}

fn build(stretch: Stretch) -> Text {
  wool = if stretch.insulation > 0 { "{stretch.insulation} mm of" } else { "no" }
  "{stretch.diameter} mm bore, {title(stretch.liner)}, {wool} insulation"
}

fn coldest(walls: [F64]) -> Text { degrees(walls.min() else panic("there's no wall")) }

// Returns the dew point and the flow of gas, by counting the moles from a kilogram of wet wood.
fn fire(house: House) -> (F64, F64) {
  water_grams = 10.0 * F64(house.moisture)
  wood_grams = 1000.0 - water_grams
  carbon_dioxide = 0.5 * wood_grams / 12.011
  burned_hydrogen = 0.06 * wood_grams / 2.016
  oxygen_used = carbon_dioxide + burned_hydrogen / 2.0 - 0.44 * wood_grams / 31.999
  air = 2.5 * oxygen_used / 0.2095
  vapor = burned_hydrogen + water_grams / 18.015 + air / 100.0
  mmhg = 760.0 * vapor / (vapor + carbon_dioxide + air - oxygen_used)
  grams = 1000.0 + air * 28.965 + air / 100.0 * 18.015
  (1730.63 / (8.07131 - mmhg.log10()) - 233.426, grams * F64(house.burn_rate) / 3600.0)
}

// Resistances are in m K/W.
fn inside_resistance(bore_mm: F64, grams_a_second: F64) -> F64 {
  reynolds = max(4.0 * grams_a_second / (pi * bore_mm * 2.3e-5), 2300.0)
  nusselt = 0.0214 * (reynolds.pow(0.8) - 100.0) * (1080.0 * 2.3e-5 / 0.034).pow(0.4)
  min(1.0 / (pi * nusselt * 0.034), 1000.0 / (pi * bore_mm * 4.0))
}

fn wall_resistance(stretch: Stretch, outer_coefficient: F64) -> F64 {
  (conductivity, liner_mm, brick_mm) = match stretch.liner {
    :steel => (16.0, 0.5, 0.0)
    :flexible => (16.0, 0.2, 100.0)
    :clay => (1.0, 15.0, 100.0)
    :pumice => (0.2, 25.0, 100.0)
    :unlined => (0.8, 100.0, 0.0)
  }

  bore = F64(stretch.diameter) / 2.0
  liner = bore + liner_mm
  wool = liner + F64(stretch.insulation)
  brick = wool + brick_mm
  rings =
    (liner / bore).ln() / conductivity + (wool / liner).ln() / 0.06 + (brick / wool).ln() / 0.8
  (rings + 1000.0 / (outer_coefficient * brick)) / (2.0 * pi)
}

table title(liner: Liner) -> Str {
  :steel    => "freestanding steel"
  :flexible => "flexible steel in brick"
  :clay     => "clay liner in brick"
  :pumice   => "pumice liner in brick"
  :unlined  => "unlined brick"
}

fn meters(millimeters: Int) -> Text { "{F64(millimeters) / 1000.0} m" }

fn degrees(celsius: F64) -> Text {
  text = celsius.to_fixed(1)
  if text == "-0.0" { "0.0" } else { text }
}
