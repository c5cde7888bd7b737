// Flues and fires that several modules' tests use.
import random
import ./combustion
import ./flue { Air, Flue, Liner, Stretch }
import ./palette { Scale }
import ./section { Conditions }
import ./decimals { Hundredths, Tenths }

pub fn stretch(top: Int, diameter: Int, liner: Liner, insulation: Int, air: Air) -> Stretch {
  Stretch { top, diameter, liner, insulation, air }
}

// Takes what --height, --diameter, --liner, --insulation and each --stretch would give.
pub fn flue_of(
  height: Int,
  diameter: Int,
  liner: Liner,
  insulation: Int,
  lower: [Stretch] = [],
) -> Flue {
  Flue { stretches: lower + [stretch(height, diameter, liner, insulation, :outside)] }
}

// Returns a flue that has the same top stretch, above these.
pub fn with_lower(flue: Flue, lower: [Stretch]) -> Flue {
  Flue { stretches: lower + [flue.top_stretch()] }
}

// Returns a flue that has the same lower stretches, but for any that would reach this top one's
// top.
pub fn with_top(flue: Flue, top: Stretch) -> Flue {
  lower = flue.stretches[..flue.stretches.size - 1].filter(part => part.top < top.top)
  Flue { stretches: lower + [top] }
}

pub fn with_height(flue: Flue, height: Int) -> Flue {
  with_top(flue, Stretch { ..flue.top_stretch(), top: height })
}

pub const clay_flue = flue_of(8000, 150, :clay, 0)
pub const insulated_flue = flue_of(8000, 150, :pumice, 50)
pub const winter = Conditions { outside: 0, stove_gas: 200, moisture: 20, burn_rate: 2 }

// With gas at 250 °C, it's wet where its bare pipe goes outside, and again above the roof.
pub const twice_wet_flue = Flue {
  stretches: [
    stretch(1000, 125, :steel, 0, :indoors(20)),
    stretch(1500, 125, :steel, 0, :outside),
    stretch(4000, 150, :flexible, 25, :outside),
    stretch(6550, 200, :clay, 0, :indoors(10.5)),
    stretch(8000, 225, :clay, 0, :outside),
  ],
}

pub const hot_fire = Conditions { ..winter, stove_gas: 250 }

// Takes any flue and fire, and keeps the count of cells small. The command refuses a room that's
// colder than the outside, so such a stretch is moved outside.
pub fn any_section(flue: Flue, conditions: Conditions) -> section.Section {
  stretches = flue.stretches.map(part => {
    if part.air is :indoors(room) and room < conditions.outside {
      Stretch { ..part, air: :outside }
    } else {
      part
    }
  })

  section.Section(Flue { stretches }, conditions, flue.height().ceil_div(7))
}

type Height = Int where 1 <= it <= 30_000
type CellHeight = Int where 20 <= it <= 3000
type Diameter = Int where 80 <= it <= 400
type Thickness = Int where 0 <= it <= 100
type Outside = Tenths where -40 <= it <= 40
type Rise = Tenths where 0 <= it <= 500
type BurnRate = Hundredths where 0.1 <= it <= 20

// A generated flue of a size that houses have.
pub data House {
  height: Height,
  cell_height: CellHeight,
  diameter: Diameter,
  liner: Liner,
  insulation: Thickness,
  outside: Outside,
  rise: Rise,
  moisture: combustion.Moisture,
  burn_rate: BurnRate,
}

pub fn House.section(self, lower: [Stretch] = []) -> section.Section {
  section.Section(
    flue_of(@height, @diameter, @liner, @insulation, lower),
    Conditions {
      outside: @outside,
      stove_gas: @outside + @rise,
      moisture: @moisture,
      burn_rate: @burn_rate,
    },
    @cell_height,
  )
}

// A generated House leans toward the ends of its ranges, so it's seldom wet for only part of its
// height. A typical one often is.
pub type Sample = generated(House) | typical(seed: u64)

pub fn Sample.house(self) -> House {
  match self {
    :generated(house) => house
    :typical(seed) => typical_house(seed)
  }
}

fn typical_house(seed: u64) -> House {
  var rng = random.new(seed)
  House {
    height: rng.between(4000, 15_000),
    cell_height: rng.between(20, 400),
    diameter: rng.between(100, 250),
    liner: Liner.all[rng.below(Liner.all.size)],
    insulation: if rng.chance(0.5) { 0 } else { rng.between(1, 50) },
    outside: Tenths.units(rng.between(-200, 150)),
    rise: Tenths.units(rng.between(1200, 3500)),
    moisture: Tenths.units(rng.between(100, 400)),
    burn_rate: Hundredths.units(rng.between(80, 600)),
  }
}

// A house whose flue has up to eight lower stretches.
pub data Stretched { sample: Sample, seed: u64 }

// Tops are often a millimeter or two apart, or at a cell's edge or just beside it.
pub fn Stretched.lower(self) -> List<Stretch> {
  house = @sample.house()
  var rng = random.new(@seed), tops = List<Int>(), top = 0
  for _ in 0..rng.between(1, 8) {
    anywhere = rng.between(1, house.height)
    top = match rng.below(4) {
      0 => top + rng.between(1, 3)
      1 => anywhere.round_up(house.cell_height) + rng.between(-1, 1)
      else => anywhere
    }

    if 0 < top < house.height { tops.push_unique(top) }
  }

  tops.sorted().map(height => {
    room = Tenths.units(rng.between(house.outside.units, 500))
    stretch(
      height,
      rng.between(100, 250),
      Liner.all[rng.below(Liner.all.size)],
      if rng.chance(0.5) { 0 } else { rng.between(1, 100) },
      if rng.chance(0.5) { :outside } else { :indoors(room) },
    )
  })
}

pub fn Stretched.section(self) -> section.Section { @sample.house().section(@lower()) }

// Runs the test twice: on the house's flue without its lower stretches, and then with them.
pub fn Stretched.each_section(self) -> section.Section {
  each(@sample.house().section(), @section())
}

type Reach = Int where 0 <= it <= 2500

// The ends of a scale, as how many more tenths of a degree each is from the dew point than it has
// to be.
pub data Reaches { below: Reach, above: Reach }

pub fn Reaches.scale(self, dew_point: F64) -> Scale {
  cold = (10.0 * dew_point).ceil() - 1.0 - F64(@below)
  hot = (10.0 * dew_point).floor() + 1.0 + F64(@above)
  Scale { cold: cold / 10.0, dew_point, hot: hot / 10.0 }
}

test "typical flues in stretches often have several bands" {
  counts = List.filled_by(100, seed => {
    Stretched { sample: :typical(u64(seed)), seed: u64(seed + 100) }.section().bands.size
  })

  expect counts.count(count => count >= 2) >= 20 and counts.has(0)
}

test "typical houses are often dry, often wet for part of their height, and sometimes all wet" {
  onsets = List.filled_by(100, seed => typical_house(u64(seed)).section().onset())
  expect onsets.count(onset => onset is none) >= 20
  expect onsets.count(onset => onset is some(cell) and cell > 0) >= 20
  expect onsets.count(onset => onset == 0) >= 5
}
