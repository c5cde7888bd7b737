// How a flue is built, and how it loses heat.
//
// The wall is a set of rings: the liner, the insulation around it, and then any brick. Heat passes
// through them in a steady state, with surface coefficients in the manner of EN 13384-1.
import math { pi }
import ./cells { Millimeters }
import ./combustion { Flow }
import ./curves { Share }
import ./decimals { Meters }
import ./temperature { Celsius }

// Conductivities are in W/(m K).
pub table Material | conductivity: F64 {
  steel            | 16.0
  clay             | 1.0
  brick            | 0.8
  pumice           | 0.2
  mineral_wool     | 0.06
}

pub table Liner | title: Str                | material: Material | thickness_mm: F64 | brick_mm: F64 {
  steel         | "freestanding steel"      | :steel             | 0.5               | 0.0
  flexible      | "flexible steel in brick" | :steel             | 0.2               | 100.0
  clay          | "clay liner in brick"     | :clay              | 15.0              | 100.0
  pumice        | "pumice liner in brick"   | :pumice            | 25.0              | 100.0
  unlined       | "unlined brick"           | :brick             | 100.0             | 0.0
}

pub type Height = Meters where 0 < it <= 100, "has to be above 0 m and at most 100 m"

// The inside of the liner, in mm. A smaller number is likely in inches.
pub type Diameter = Int where it >= 50, "has to be at least 50 mm"

// A thickness, in mm.
pub type Insulation = Int where it >= 0, "can't be less than 0 mm"

// In °C. A larger number is likely in °F.
pub type RoomTemperature = Celsius where it <= 50

pub type Air = outside | indoors(RoomTemperature)

pub fn Air.temperature(self, outside: Celsius) -> Celsius {
  match self {
    :outside => outside
    :indoors(room) => room
  }
}

// A part of the flue that's all alike. It runs from the one below it, or the stove, up to `top`.
pub data Stretch {
  top: Millimeters,
  diameter: Diameter,
  liner: Liner,
  insulation: Insulation,
  air: Air,
}

// Each --stretch gives one of these, and the top stretch is one more.
pub const max_lower_stretches = 8

// The stretches are in order from the stove up, and the top one stands outside.
pub data Flue { stretches: List<Stretch> }
  where 1 <= stretches.size <= max_lower_stretches + 1,
    every i in 1..stretches.size { stretches[i - 1].top < stretches[i].top },
    stretches[stretches.size - 1].air is :outside

pub fn Flue.top_stretch(self) -> Stretch { @stretches[@stretches.size - 1] }

pub fn Flue.height(self) -> Millimeters { @top_stretch().top }

// Says that no --stretch was given, so the flue is all alike and all outdoors. Its wall then only
// gets colder going up, and neither the words nor the picture mention stretches.
pub fn Flue.has_one_stretch(self) -> Bool { @stretches.size == 1 }

pub fn Flue.has_no_air_below(self, outside: Celsius) -> Bool {
  @stretches.all(stretch => stretch.air.temperature(outside) >= outside)
}

pub data Ring { material: Material, thickness_mm: F64 }

// Returns the layers of the wall, from the inside out.
pub fn Stretch.rings(self) -> List<Ring> {
  claim result.size <= 3
  claim every ring in result { 0.0 < ring.thickness_mm <= 1e19 }

  [
    Ring { material: @liner.material, thickness_mm: @liner.thickness_mm },
    Ring { material: :mineral_wool, thickness_mm: F64(@insulation) },
    Ring { material: :brick, thickness_mm: @liner.brick_mm },
  ].filter(ring => ring.thickness_mm > 0.0)
}

// The gas's excess over the air's temperature falls by a factor of e in each `length_mm`. The inner
// wall has `wall_share` of that excess.
pub data Cooling { length_mm: F64, wall_share: Share } where 1e-30 <= length_mm <= 1e30

// Flue gas at about 150 °C, in J/(kg K), Pa s and W/(m K).
const gas_heat_capacity = 1080.0
const gas_viscosity = 2.3e-5
const gas_conductivity = 0.034
const prandtl = gas_heat_capacity * gas_viscosity / gas_conductivity
const prandtl_factor: F64 = prandtl.pow(0.4)

// Surface coefficients, in W/(m² K). Slow gas still stirs itself, which sets the inner minimum.
const min_inner_coefficient = 4.0

// Indoor air is still, so it takes less heat than the wind does.
table outer_coefficient(air: Air) -> F64 {
  :outside    => 23.0
  :indoors(_) => 8.0
}

// Below this the flow isn't turbulent, and the coefficient stops falling with it.
const min_reynolds = 2300.0

// Each resistance is that of a meter of flue, in m K/W.
pub fn Stretch.cooling(self, flow: Flow) -> Cooling {
  claim never panics except [curves.library_is_wrong]

  bore = F64(@diameter) / 1000.0
  inner = surface_resistance(bore, inner_coefficient(bore, flow))
  var diameter = bore, wall = 0.0
  for at, ring in @rings() {
    invariant 0.0009 <= diameter <= 1e16 + F64(at) * 3e16
    invariant 0.0 <= wall <= F64(at) * 200.0

    outer_diameter = diameter + 2.0 * ring.thickness_mm / 1000.0
    wall += curves.ln(outer_diameter / diameter) / (2.0 * pi * ring.material.conductivity)
    diameter = outer_diameter
  }

  wall += surface_resistance(diameter, outer_coefficient(@air))
  prove 0.0 <= inner <= 100.0 and 1e-20 <= wall <= 700.0
  Cooling {
    length_mm: 1000.0 * flow * gas_heat_capacity * (inner + wall),
    wall_share: wall / (inner + wall),
  }
}

// The share of its excess temperature that the gas still has after rising this far.
pub fn Cooling.kept_over(self, distance_mm: Millimeters) -> Share {
  curves.exp(-F64(distance_mm) / @length_mm)
}

fn surface_resistance(diameter: F64, coefficient: F64) -> F64 {
  1.0 / (pi * diameter * coefficient)
}

// Gnielinski's short formula for gas in a smooth pipe.
fn inner_coefficient(bore: F64, flow: Flow) -> F64 {
  require 0.0009 <= bore <= 1e16
  claim min_inner_coefficient <= result <= 1e25

  reynolds = max(4.0 * flow / (pi * bore * gas_viscosity), min_reynolds)
  nusselt = 0.0214 * (curves.pow(reynolds, 0.8) - 100.0) * prandtl_factor
  max(nusselt * gas_conductivity / bore, min_inner_coefficient)
}
