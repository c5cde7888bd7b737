// Works out the gas that a wood fire makes: how much there is, and when its water condenses.
import ./curves
import ./decimals { Hundredths, Tenths }

// The water's share of the wet wood's weight, in percent. A number under 1 is likely a fraction.
pub type Moisture = Tenths where 1 <= it < 100, "has to be at least 1% and below 100%"

// Kilograms of wood an hour, weighed wet.
pub type BurnRate = Hundredths where it > 0, "has to be above 0 kg/h"

// In °C. A range keeps out NaN, which no wall is below, so that every flue would look dry.
pub type DewPoint = F64 where -20.0 <= it <= 110.0

// In kg/s. The range holds the gas from every BurnRate.
pub type Flow = F64 where 1e-6 <= it <= 1e15

pub data FlueGas { dew_point: DewPoint, flow: Flow }

// Molar masses, in kg/mol.
const carbon_mass = 0.012011
const hydrogen_mass = 0.002016
const oxygen_mass = 0.031999
const water_mass = 0.018015
const air_mass = 0.028965

// Moles of C, H2 and O2 in a kilogram of dry wood, which by weight is 50%, 6% and 44% of them.
const carbon = 0.5 / carbon_mass
const hydrogen = 0.06 / hydrogen_mass
const oxygen = 0.44 / oxygen_mass

// A wood stove draws about this many times the air that its fire uses.
const air_ratio = 2.5
const oxygen_share_of_air = 0.2095

// Moles of dry air for a kilogram of dry wood, and of the water in it, for a room at 20 °C and 43%.
const air = air_ratio * (carbon + hydrogen / 2.0 - oxygen) / oxygen_share_of_air
const water_in_air = 0.01 * air

const sea_level_mmhg = 760.0

pub fn burn(moisture: Moisture, rate: BurnRate) -> FlueGas {
  claim never panics except [curves.library_is_wrong]

  // The amounts here are for one kilogram of wet wood.
  water_kg = F64(moisture) / 100.0
  dry_kg = 1.0 - water_kg
  vapor_moles = dry_kg * (hydrogen + water_in_air) + water_kg / water_mass

  // Carbon turns oxygen into as many moles of CO2, so only the hydrogen's oxygen is lost.
  dry_moles = dry_kg * (air + oxygen - hydrogen / 2.0)
  gas_kg = 1.0 + dry_kg * (air * air_mass + water_in_air * water_mass)

  // The prover can follow this for every BurnRate, and `F64(rate)` only for small ones.
  kg_an_hour = F64(rate.units) / 100.0
  FlueGas {
    dew_point: dew_point(sea_level_mmhg * vapor_moles / (vapor_moles + dry_moles)),
    flow: gas_kg * kg_an_hour / 3600.0,
  }
}

// Antoine's equation for water, which holds from 1 °C to 100 °C.
fn dew_point(vapor_mmhg: F64) -> DewPoint {
  require 1.0 <= vapor_mmhg <= 900.0

  1730.63 / (8.07131 - curves.log10(vapor_mmhg)) - 233.426
}
