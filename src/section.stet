// Cools the gas up the flue, cell by cell, and finds where the wall is below the dew point.
import ./bands { Band }
import ./cells { Millimeters, Span }
import ./combustion { BurnRate, DewPoint, Moisture }
import ./curves
import ./flue { Flue }
import ./passages { Passage }
import ./temperature { Celsius, to_float }

// Gas that began colder than the outside air would have to warm up as it rose.
pub data Conditions {
  outside: Celsius,
  stove_gas: Celsius,
  moisture: Moisture,
  burn_rate: BurnRate,
} where stove_gas >= outside

// The temperatures are in °C. The gas is that at the top of the cell. The wall is the coldest
// anywhere in it, so that a cell is wet if any part of it is.
pub data Cell { span: Span, gas: F64, wall: F64 }

pub type Section {
  pub readonly flue: Flue,
  pub readonly conditions: Conditions,
  pub readonly cell_height: Millimeters,
  pub readonly dew_point: DewPoint,
  pub readonly passages: List<Passage>,
  pub readonly cells: List<Cell>,
  pub readonly bands: List<Band>,
}
  claim @cells.size >= 1
  claim cells.covers(@cells.map(cell => cell.span), @flue.height, @cell_height)
  claim cells.are_stacked(@cells.map(cell => cell.span))
  claim only_cools(@cells, to_float(@conditions.stove_gas), to_float(@conditions.outside))
  claim if @flue.lower.size == 0 { walls_only_cool(@cells) }
  claim every band in @bands { bands.is_maximal_run(band, wet_flags(@cells, @dew_point)) }
  claim bands.are_sorted_and_disjoint(@bands)
  claim every i, cell in @cells { (cell.wall < @dew_point) == bands.is_marked(@bands, i) }

spec fn wet_flags(cells_up: [Cell], dew_point: F64) -> [Bool] {
  cells_up.map(cell => cell.wall < dew_point)
}

// Says that the gas never rises, from the stove on, and never falls below the outside air, and that
// each wall is between the two.
spec fn only_cools(cells_up: [Cell], stove_gas: F64, outside: F64) -> Bool {
  (every cell in cells_up { outside <= cell.wall <= cell.gas <= stove_gas })
    and every j in 0..cells_up.size {
      every i in 0..j { cells_up[j].gas <= cells_up[i].gas }
    }
}

spec fn walls_only_cool(cells_up: [Cell]) -> Bool {
  every j in 0..cells_up.size {
    every i in 0..j { cells_up[j].wall <= cells_up[i].wall }
  }
}

pub fn Section.new(flue: Flue, conditions: Conditions, cell_height: Millimeters) -> Section {
  // A room that's colder than the outside could cool the gas below it.
  require flue.has_no_air_below(conditions.outside)
  claim result.flue == flue and result.conditions == conditions
  claim result.cell_height == cell_height
  claim never panics except [curves.library_is_wrong]

  gas = combustion.burn(conditions.moisture, conditions.burn_rate)
  route = passages.follow(flue, gas.flow, conditions.stove_gas, conditions.outside)
  cooled = cool(cells.split(flue.height, cell_height), route)
  wet = cooled.map(cell => cell.wall < gas.dew_point)
  Section {
    flue,
    conditions,
    cell_height,
    dew_point: gas.dew_point,
    passages: route,
    cells: cooled,
    bands: bands.find(wet),
  }
}

pub spec fn Section.is_lowest_wet(self, at: Int) -> Bool {
  0 <= at < @cells.size
    and @cells[at].wall < @dew_point
    and every i in 0..at { not (@cells[i].wall < @dew_point) }
}

// Returns the index of the cell in which condensation starts.
pub fn Section.onset(self) -> Int? {
  claim (result is none) == every cell in @cells { not (cell.wall < @dew_point) }
  claim if result is some(onset) { @is_lowest_wet(onset) }

  // No band is marked below the place where we say that condensation starts.
  claim every band in @bands { result is some(onset) and onset <= band.first }

  @cells.find_where(cell => cell.wall < @dew_point)
}

// Returns the heights that one of this section's bands runs between.
pub fn Section.span_of(self, band: Band) -> Span {
  require band.first <= band.last < @cells.size

  // The span holds the whole of each of the band's cells, and no part of any other.
  claim 0 <= result.bottom < result.top <= @flue.height
  claim every i, cell in @cells {
    if band.first <= i <= band.last {
      result.bottom <= cell.span.bottom and cell.span.top <= result.top
    } else {
      cell.span.top <= result.bottom or result.top <= cell.span.bottom
    }
  }

  Span { bottom: @cells[band.first].span.bottom, top: @cells[band.last].span.top }
}

// In one stretch the wall only gets colder going up, so there's one band, from the onset to the
// top.
pub proof fn is_wet_from_onset_up(section: Section) {
  require section.flue.lower.size == 0
  claim match section.onset() {
    none => section.bands.size == 0
    some(onset) => section.bands.size == 1
      and section.bands[0].first == onset
      and section.bands[0].last == section.cells.size - 1
  }
}

pub fn Section.top_cell(self) -> Cell { @cells[@cells.size - 1] }

pub fn Section.coldest_wall(self) -> F64 {
  claim any cell in @cells { cell.wall == result }
  claim every cell in @cells { result <= cell.wall }

  var coldest = @cells[0].wall
  for cell in @cells { coldest = min(coldest, cell.wall) }
  coldest
}

pub fn Section.hottest_wall(self) -> F64 {
  claim any cell in @cells { cell.wall == result }
  claim every cell in @cells { cell.wall <= result }

  var hottest = @cells[0].wall
  for cell in @cells { hottest = max(hottest, cell.wall) }
  hottest
}

fn cool(spans: [Span], route: [Passage]) -> List<Cell> {
  claim result.map(cell => cell.span) == spans
  claim never panics except [curves.library_is_wrong]

  var cooled = List<Cell>(), gas = route[0].entering
  for span in spans {
    cell = cool_cell(span, route, gas)
    gas = cell.gas
    cooled.push(cell)
  }

  cooled
}

fn cool_cell(span: Span, route: [Passage], gas_below: F64) -> Cell {
  var at = 0
  while route[at].span.top < span.top { at += 1 }

  // Rounding on the curve mustn't make the gas warmer than in the cell below.
  gas = min(route[at].gas_at(span.top), gas_below)
  var wall = route[at].wall_beside(gas)

  // A stretch that ends inside the cell may be colder than the one at its top.
  for passage in route[..at] {
    if passage.span.top > span.bottom { wall = min(wall, passage.coldest_wall()) }
  }

  Cell { span, gas, wall }
}
