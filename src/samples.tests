// Flues and fires that several modules' tests use.
import ./combustion
import ./flue { Flue }
import ./section { Conditions }

pub const clay_flue = Flue { height: 8000, diameter: 150, liner: :clay, insulation: 0 }
pub const insulated_flue = Flue { ..clay_flue, liner: :pumice, insulation: 50 }
pub const winter = Conditions { outside: 0, stove_gas: 200, moisture: 20, burn_rate: 2 }

type Height = Int where 1 <= it <= 30_000
type CellHeight = Int where 20 <= it <= 3000
type Diameter = Int where 80 <= it <= 400
type Thickness = Int where 0 <= it <= 100
type Outside = Int where -40 <= it <= 40
type Rise = Int where 0 <= it <= 500

// A generated flue of a size that houses have.
pub data House {
  height: Height,
  cell_height: CellHeight,
  diameter: Diameter,
  liner: flue.Liner,
  insulation: Thickness,
  outside: Outside,
  rise: Rise,
  moisture: combustion.Moisture,
}

pub fn House.section(self) -> section.Section {
  section.Section(
    Flue { height: @height, diameter: @diameter, liner: @liner, insulation: @insulation },
    Conditions {
      ..winter,
      outside: section.Celsius(@outside),
      stove_gas: section.Celsius(@outside + @rise),
      moisture: @moisture,
    },
    @cell_height,
  )
}
