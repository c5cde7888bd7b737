// A plain version of the whole command, for tests to compare it with.
//
// It shares no code or constant with the program, on purpose. It works in millimeters and grams,
// takes each temperature straight from the exponential curve, and looks for wet cells one by one.
import math { pi }
import ./flue { Liner }
import ./samples { House }

// Returns all that the command should print.
pub fn answer(house: House) -> Text {
  (dew_point, grams_a_second) = fire(house)
  inside = inside_resistance(F64(house.diameter), grams_a_second)
  total = inside + wall_resistance(house)
  outside = F64(house.outside)

  var bottom = 0, count = 0, gas = 0.0, wall = 0.0
  var first_wet: (Int, Int)? = none
  while bottom < house.height {
    top = min(bottom + house.cell_height, house.height)
    count += 1
    gas = outside + F64(house.rise) * (-F64(top) / 1000.0 / (1.08 * grams_a_second * total)).exp()
    wall = gas - (gas - outside) * inside / total
    if wall < dew_point and first_wet is none { first_wet = (count, bottom) }
    bottom = top
  }

  height = meters(house.height)
  wool = if house.insulation > 0 { "{house.insulation} mm of" } else { "no" }
  wood = "{F64(house.burn_rate)} kg of wood an hour at {F64(house.moisture)}% moisture"
  onset = match first_wet {
    some((cell, at)) => "{meters(at)} (cell {cell} of {count})\nWet band: {meters(at)} to {height}"
    none => "none"
  }

  """
    Flue: {height} high, {house.diameter} mm bore, {title(house.liner)}, {wool} insulation
    Fire: {wood}, {house.outside} °C outside
    Gas: {house.outside + house.rise} °C at the stove, {degrees(gas)} °C at the top
    Coldest wall: {degrees(wall)} °C
    Dew point: {degrees(dew_point)} °C
    Condensation onset: {onset}

    """
}

// Returns the dew point and the flow of gas, by counting the moles from a kilogram of wet wood.
fn fire(house: House) -> (F64, F64) {
  water_grams = 10.0 * F64(house.moisture)
  wood_grams = 1000.0 - water_grams
  carbon_dioxide = 0.5 * wood_grams / 12.011
  burned_hydrogen = 0.06 * wood_grams / 2.016
  oxygen_used = carbon_dioxide + burned_hydrogen / 2.0 - 0.44 * wood_grams / 31.999
  air = 2.5 * oxygen_used / 0.2095
  vapor = burned_hydrogen + water_grams / 18.015 + air / 100.0
  mmhg = 760.0 * vapor / (vapor + carbon_dioxide + air - oxygen_used)
  grams = 1000.0 + air * 28.965 + air / 100.0 * 18.015
  (1730.63 / (8.07131 - mmhg.log10()) - 233.426, grams * F64(house.burn_rate) / 3600.0)
}

// Resistances are in m K/W.
fn inside_resistance(bore_mm: F64, grams_a_second: F64) -> F64 {
  reynolds = max(4.0 * grams_a_second / (pi * bore_mm * 2.3e-5), 2300.0)
  nusselt = 0.0214 * (reynolds.pow(0.8) - 100.0) * (1080.0 * 2.3e-5 / 0.034).pow(0.4)
  min(1.0 / (pi * nusselt * 0.034), 1000.0 / (pi * bore_mm * 4.0))
}

fn wall_resistance(house: House) -> F64 {
  (conductivity, liner_mm, brick_mm) = match house.liner {
    :steel => (16.0, 0.5, 0.0)
    :flexible => (16.0, 0.2, 100.0)
    :clay => (1.0, 15.0, 100.0)
    :pumice => (0.2, 25.0, 100.0)
    :unlined => (0.8, 100.0, 0.0)
  }

  bore = F64(house.diameter) / 2.0
  liner = bore + liner_mm
  wool = liner + F64(house.insulation)
  brick = wool + brick_mm
  rings =
    (liner / bore).ln() / conductivity + (wool / liner).ln() / 0.06 + (brick / wool).ln() / 0.8
  (rings + 1000.0 / (23.0 * brick)) / (2.0 * pi)
}

table title(liner: Liner) -> Str {
  :steel    => "freestanding steel"
  :flexible => "flexible steel in brick"
  :clay     => "clay liner in brick"
  :pumice   => "pumice liner in brick"
  :unlined  => "unlined brick"
}

fn meters(millimeters: Int) -> Text { "{F64(millimeters) / 1000.0} m" }

fn degrees(celsius: F64) -> Text {
  text = celsius.to_fixed(1)
  if text == "-0.0" { "0.0" } else { text }
}
