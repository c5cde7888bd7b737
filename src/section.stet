// Cools the gas up the flue, cell by cell, and finds where the wall is below the dew point.
import ./bands { Band }
import ./cells { Millimeters, Span }
import ./combustion { BurnRate, DewPoint, Moisture }
import ./curves { Share }
import ./flue { Cooling, Flue }
import ./temperature { Celsius, to_float }

// Gas that began colder than the outside air would have to warm up as it rose.
pub data Conditions {
  outside: Celsius,
  stove_gas: Celsius,
  moisture: Moisture,
  burn_rate: BurnRate,
} where stove_gas >= outside

// The temperatures are in °C. They're taken at the top of the cell, where it's coldest, so that a
// cell is wet if any part of it is.
pub data Cell { span: Span, gas: F64, wall: F64 }

pub type Section {
  pub readonly flue: Flue,
  pub readonly conditions: Conditions,
  pub readonly cell_height: Millimeters,
  pub readonly dew_point: DewPoint,
  pub readonly cells: List<Cell>,
  pub readonly bands: List<Band>,
}
  claim @cells.size >= 1
  claim cells.covers(@cells.map(cell => cell.span), @flue.height, @cell_height)
  claim cells.are_stacked(@cells.map(cell => cell.span))
  claim only_cools(@cells, to_float(@conditions.stove_gas), to_float(@conditions.outside))
  claim every band in @bands { bands.is_maximal_run(band, wet_flags(@cells, @dew_point)) }
  claim bands.are_sorted_and_disjoint(@bands)
  claim every i, cell in @cells { (cell.wall < @dew_point) == bands.is_marked(@bands, i) }

spec fn wet_flags(cells_up: [Cell], dew_point: F64) -> [Bool] {
  cells_up.map(cell => cell.wall < dew_point)
}

// Says that the gas never rises, from the stove on, and never falls below the outside air, and that
// each wall is between the two, and no warmer than any wall below it.
spec fn only_cools(cells_up: [Cell], stove_gas: F64, outside: F64) -> Bool {
  (every cell in cells_up { outside <= cell.wall <= cell.gas <= stove_gas })
    and every j in 0..cells_up.size {
      every i in 0..j {
        cells_up[j].gas <= cells_up[i].gas and cells_up[j].wall <= cells_up[i].wall
      }
    }
}

pub fn Section.new(flue: Flue, conditions: Conditions, cell_height: Millimeters) -> Section {
  claim result.flue == flue and result.conditions == conditions
  claim result.cell_height == cell_height
  claim never panics except [curves.library_is_wrong]

  gas = combustion.burn(conditions.moisture, conditions.burn_rate)
  cooled =
    cool(cells.split(flue.height, cell_height), flue.top_stretch().cooling(gas.flow), conditions)
  wet = cooled.map(cell => cell.wall < gas.dew_point)
  Section {
    flue,
    conditions,
    cell_height,
    dew_point: gas.dew_point,
    cells: cooled,
    bands: bands.find(wet),
  }
}

pub spec fn Section.is_lowest_wet(self, at: Int) -> Bool {
  0 <= at < @cells.size
    and @cells[at].wall < @dew_point
    and every i in 0..at { not (@cells[i].wall < @dew_point) }
}

// Returns the index of the cell in which condensation starts.
pub fn Section.onset(self) -> Int? {
  claim (result is none) == every cell in @cells { not (cell.wall < @dew_point) }
  claim if result is some(onset) { @is_lowest_wet(onset) }

  // No band is marked below the place where we say that condensation starts.
  claim every band in @bands { result is some(onset) and onset <= band.first }

  @cells.find_where(cell => cell.wall < @dew_point)
}

// Returns the heights that one of this section's bands runs between.
pub fn Section.span_of(self, band: Band) -> Span {
  require band.first <= band.last < @cells.size

  // The span holds the whole of each of the band's cells, and no part of any other.
  claim 0 <= result.bottom < result.top <= @flue.height
  claim every i, cell in @cells {
    if band.first <= i <= band.last {
      result.bottom <= cell.span.bottom and cell.span.top <= result.top
    } else {
      cell.span.top <= result.bottom or result.top <= cell.span.bottom
    }
  }

  Span { bottom: @cells[band.first].span.bottom, top: @cells[band.last].span.top }
}

// The wall only gets colder going up, so a wet flue has one band, from the onset to the top.
pub proof fn is_wet_from_onset_up(section: Section) {
  claim match section.onset() {
    none => section.bands.size == 0
    some(onset) => section.bands.size == 1
      and section.bands[0].first == onset
      and section.bands[0].last == section.cells.size - 1
  }
}

pub fn Section.top_cell(self) -> Cell { @cells[@cells.size - 1] }

pub fn Section.coldest_wall(self) -> F64 {
  claim any cell in @cells { cell.wall == result }
  claim every cell in @cells { result <= cell.wall }

  @top_cell().wall
}

pub fn Section.hottest_wall(self) -> F64 {
  claim any cell in @cells { cell.wall == result }
  claim every cell in @cells { cell.wall <= result }

  @cells[0].wall
}

fn cool(spans: [Span], cooling: Cooling, conditions: Conditions) -> List<Cell> {
  proved require every span in spans { 0 <= span.bottom < span.top }
  claim result.map(cell => cell.span) == spans
  claim only_cools(result, to_float(conditions.stove_gas), to_float(conditions.outside))
  claim never panics except [curves.library_is_wrong]

  outside = to_float(conditions.outside)
  stove_gas = to_float(conditions.stove_gas)
  var cooled = List<Cell>(), gas = stove_gas
  for at, span in spans {
    invariant outside <= gas <= stove_gas
    invariant only_cools(cooled, stove_gas, outside)
    invariant at == 0 or identical(gas, cooled[at - 1].gas)
    invariant at == 0 or identical(cooled[at - 1].wall, part_way(outside, gas, cooling.wall_share))

    spec gas_below = gas
    gas = part_way(outside, gas, cooling.kept_over(span.top - span.bottom))
    proof part_way_keeps_order(outside, gas, gas_below, cooling.wall_share)
    cooled.push(Cell { span, gas, wall: part_way(outside, gas, cooling.wall_share) })
  }

  cooled
}

fn part_way(cold: F64, hot: F64, share: Share) -> F64 {
  require -1e18 <= cold <= hot <= 1e18
  claim cold <= result <= hot

  // With a share of 1, rounding alone can put the sum just above `hot`.
  min(cold + (hot - cold) * share, hot)
}

// Rounding never gives cooler gas a warmer wall.
proof fn part_way_keeps_order(cold: F64, warm: F64, hot: F64, share: Share) {
  require -1e18 <= cold <= warm <= hot <= 1e18
  claim part_way(cold, warm, share) <= part_way(cold, hot, share)
}
