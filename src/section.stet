// Cools the gas up the flue, cell by cell, and finds where the wall is below the dew point.
import ./bands { Band }
import ./cells { Millimeters, Span }
import ./combustion { BurnRate, DewPoint, Moisture }
import ./curves
import ./flue { Flue }
import ./passages { Passage, is_route, wall_follows_gas }
import ./temperature { Celsius, Degrees, to_float }

// Gas that began colder than the outside air would have to warm up as it rose.
pub data Conditions {
  outside: Celsius,
  stove_gas: Celsius,
  moisture: Moisture,
  burn_rate: BurnRate,
} where stove_gas >= outside

// The temperatures are in °C. The gas is that at the top of the cell. The wall is the coldest
// anywhere in it, so that a cell is wet if any part of it is.
pub data Cell { span: Span, gas: F64, wall: F64 }

pub type Section {
  pub readonly flue: Flue,
  pub readonly conditions: Conditions,
  pub readonly cell_height: Millimeters,
  pub readonly dew_point: DewPoint,
  pub readonly passages: List<Passage>,
  pub readonly cells: List<Cell>,
  pub readonly bands: List<Band>,
}
  claim @cells.size >= 1
  claim cells.covers(@cells.map(cell => cell.span), @flue.height(), @cell_height)
  claim cells.are_stacked(@cells.map(cell => cell.span))
  claim only_cools(@cells, to_float(@conditions.stove_gas), to_float(@conditions.outside))
  claim @passages.size == @flue.stretches.size
  claim every passage in @passages { shows_coldest_wall(@cells, passage) }
  claim every cell in @cells { is_no_colder_than_its_stretches(cell, @passages) }
  claim if @flue.has_one_stretch() { walls_only_cool(@cells) }
  claim every band in @bands { bands.is_maximal_run(band, wet_flags(@cells, @dew_point)) }
  claim bands.are_sorted_and_disjoint(@bands)
  claim every i, cell in @cells { (cell.wall < @dew_point) == bands.is_marked(@bands, i) }

spec fn wet_flags(cells_up: [Cell], dew_point: F64) -> [Bool] {
  cells_up.map(cell => cell.wall < dew_point)
}

// Says that the gas never rises, from the stove on, and never falls below the outside air, and that
// each wall is between the two.
spec fn only_cools(cells_up: [Cell], stove_gas: F64, outside: F64) -> Bool {
  (every cell in cells_up { outside <= cell.wall <= cell.gas <= stove_gas })
    and every j in 0..cells_up.size {
      every i in 0..j { cells_up[j].gas <= cells_up[i].gas }
    }
}

// Says that the cell that holds the top of a stretch has a wall at least as cold as the stretch's.
spec fn shows_coldest_wall(cells_up: [Cell], passage: Passage) -> Bool {
  any cell in cells_up {
    cell.span.bottom < passage.span.top <= cell.span.top and cell.wall <= passage.coldest_wall()
  }
}

// A stretch that only touches the cell's edge doesn't count.
spec fn is_no_colder_than_its_stretches(cell: Cell, route: [Passage]) -> Bool {
  any passage in route {
    passage.span.bottom < cell.span.top
      and cell.span.bottom < passage.span.top
      and passage.coldest_wall() <= cell.wall
  }
}

spec fn walls_only_cool(cells_up: [Cell]) -> Bool {
  every j in 0..cells_up.size {
    every i in 0..j { cells_up[j].wall <= cells_up[i].wall }
  }
}

pub fn Section.new(flue: Flue, conditions: Conditions, cell_height: Millimeters) -> Section {
  // A room that's colder than the outside could cool the gas below it.
  require flue.has_no_air_below(conditions.outside)
  claim result.flue == flue and result.conditions == conditions
  claim result.cell_height == cell_height
  claim identical(
    result.dew_point,
    combustion.burn(conditions.moisture, conditions.burn_rate).dew_point,
  )

  claim identical(result.passages, route_for(flue, conditions))
  claim never panics except [curves.library_is_wrong]

  gas = combustion.burn(conditions.moisture, conditions.burn_rate)
  route = route_for(flue, conditions)
  cooled = cool(cells.split(flue.height(), cell_height), route, conditions)
  wet = cooled.map(cell => cell.wall < gas.dew_point)
  Section {
    flue,
    conditions,
    cell_height,
    dew_point: gas.dew_point,
    passages: route,
    cells: cooled,
    bands: bands.find(wet),
  }
}

fn route_for(flue: Flue, conditions: Conditions) -> List<Passage> {
  require flue.has_no_air_below(conditions.outside)

  flow = combustion.burn(conditions.moisture, conditions.burn_rate).flow
  passages.follow(flue, flow, conditions.stove_gas, conditions.outside)
}

pub proof fn cell_height_changes_no_coldest_wall(
  flue: Flue,
  conditions: Conditions,
  one: Millimeters,
  other: Millimeters,
) {
  require flue.has_no_air_below(conditions.outside)
  claim if Section.new(flue, conditions, one) returns a
      and Section.new(flue, conditions, other) returns b {
    a.coldest_wall() == b.coldest_wall()
  }
}

pub proof fn no_wet_stretch_is_hidden(section: Section) {
  claim every passage in section.passages {
    if passage.coldest_wall() < section.dew_point {
      any i, cell in section.cells {
        cell.span.bottom < passage.span.top <= cell.span.top and bands.is_marked(section.bands, i)
      }
    }
  }
}

pub spec fn Section.is_lowest_wet(self, at: Int) -> Bool {
  0 <= at < @cells.size
    and @cells[at].wall < @dew_point
    and every i in 0..at { not (@cells[i].wall < @dew_point) }
}

// Returns the index of the cell in which condensation starts.
pub fn Section.onset(self) -> Int? {
  claim (result is none) == every cell in @cells { not (cell.wall < @dew_point) }
  claim if result is some(onset) { @is_lowest_wet(onset) }

  // No band is marked below the place where we say that condensation starts.
  claim every band in @bands { result is some(onset) and onset <= band.first }

  @cells.find_where(cell => cell.wall < @dew_point)
}

// Returns the heights that one of this section's bands runs between.
pub fn Section.span_of(self, band: Band) -> Span {
  require band.first <= band.last < @cells.size

  // The span holds the whole of each of the band's cells, and no part of any other.
  claim 0 <= result.bottom < result.top <= @flue.height()
  claim every i, cell in @cells {
    if band.first <= i <= band.last {
      result.bottom <= cell.span.bottom and cell.span.top <= result.top
    } else {
      cell.span.top <= result.bottom or result.top <= cell.span.bottom
    }
  }

  Span { bottom: @cells[band.first].span.bottom, top: @cells[band.last].span.top }
}

// In one stretch the wall only gets colder going up, so there's one band, from the onset to the
// top.
pub proof fn is_wet_from_onset_up(section: Section) {
  require section.flue.has_one_stretch()
  claim match section.onset() {
    none => section.bands.size == 0
    some(onset) => section.bands.size == 1
      and section.bands[0].first == onset
      and section.bands[0].last == section.cells.size - 1
  }
}

pub fn Section.top_cell(self) -> Cell { @cells[@cells.size - 1] }

pub fn Section.coldest_wall(self) -> Degrees {
  claim any cell in @cells { cell.wall == result }
  claim every cell in @cells { result <= cell.wall }
  claim any passage in @passages { passage.coldest_wall() == result }
  claim every passage in @passages { result <= passage.coldest_wall() }

  // The passages give the same answer as the cells, and there are far fewer of them.
  var coldest = @passages[0].coldest_wall()
  for passage in @passages { coldest = min(coldest, passage.coldest_wall()) }

  // The prover needs the claims about the passages first, to reach those about the cells.
  prove every passage in @passages { coldest <= passage.coldest_wall() }
  prove any passage in @passages { passage.coldest_wall() == coldest }
  coldest
}

pub fn Section.hottest_wall(self) -> Degrees {
  claim any cell in @cells { cell.wall == result }
  claim every cell in @cells { cell.wall <= result }

  var hottest = @cells[0].wall
  for cell in @cells { hottest = max(hottest, cell.wall) }
  hottest
}

fn cool(spans: [Span], route: [Passage], conditions: Conditions) -> List<Cell> {
  spec stove_gas = to_float(conditions.stove_gas)
  spec outside = to_float(conditions.outside)
  proved require spans.size >= 1 and spans[0].bottom == 0
  proved require every span in spans { 0 <= span.bottom < span.top <= spans[spans.size - 1].top }
  proved require every i in 1..spans.size { spans[i - 1].top == spans[i].bottom }
  proved require is_route(route, spans[spans.size - 1].top, stove_gas, outside)
  claim result.map(cell => cell.span) == spans
  claim only_cools(result, stove_gas, outside)
  claim every passage in route { shows_coldest_wall(result, passage) }
  claim every cell in result { is_no_colder_than_its_stretches(cell, route) }
  claim if route.size == 1 { walls_only_cool(result) }
  claim never panics except [curves.library_is_wrong]

  var cooled = List<Cell>(), gas = to_float(conditions.stove_gas)
  for at, span in spans {
    invariant outside <= gas <= stove_gas
    invariant at == 0 or identical(gas, cooled[at - 1].gas)
    invariant every passage in route {
      if at > 0 and passage.span.top <= spans[at - 1].top {
        shows_coldest_wall(cooled, passage)
      } else {
        passage.leaving <= gas
      }
    }

    invariant if route.size == 1 and at > 0 {
      route[0].leaving <= gas and identical(cooled[at - 1].wall, route[0].wall_beside(gas))
    }

    cell = cool_cell(span, route, gas)
    prove if route.size == 1 and at > 0 { cell.wall <= cooled[at - 1].wall } by {
      wall_follows_gas(route[0], cell.gas, gas)
    }

    gas = cell.gas
    cooled.push(cell)
  }

  cooled
}

fn cool_cell(span: Span, route: [Passage], gas_below: F64) -> Cell {
  proved require passages.are_joined(route)
  proved require 0 <= span.bottom < span.top <= route[route.size - 1].span.top
  proved require every passage in route {
    if span.bottom < passage.span.top { passage.leaving <= gas_below }
  }

  claim result.span == span and result.wall <= result.gas <= gas_below
  claim any passage in route { passage.floor <= result.wall }
  claim every passage in route {
    if span.top <= passage.span.top { passage.leaving <= result.gas }
  }

  claim every passage in route {
    if span.bottom < passage.span.top <= span.top { result.wall <= passage.coldest_wall() }
  }

  claim is_no_colder_than_its_stretches(result, route)
  claim if route.size == 1 { identical(result.wall, route[0].wall_beside(result.gas)) }
  claim never panics except [curves.library_is_wrong]

  var at = 0
  while route[at].span.top < span.top {
    decreases route.size - at

    at += 1
  }

  // Rounding on the curve mustn't make the gas warmer than in the cell below.
  gas = min(route[at].gas_at(span.top), gas_below)
  var wall = route[at].wall_beside(gas)
  proof wall_follows_gas(route[at], route[at].leaving, gas)
  prove if span.top == route[at].span.top { wall <= route[at].coldest_wall() }

  // A stretch that ends inside the cell may be colder than the one at its top.
  for below in 0..at {
    invariant wall <= route[at].wall_beside(gas)

    if route[below].span.top > span.bottom { wall = min(wall, route[below].coldest_wall()) }
  }

  Cell { span, gas, wall }
}
