// Follows the gas through a flue's stretches. Nothing here depends on how the cells are cut.
import ./cells { Millimeters, Span }
import ./combustion { Flow }
import ./curves { Share }
import ./flue { Cooling, Flue, Stretch }
import ./temperature { Celsius, Degrees, to_float, to_float_keeps_order }

// The gas's way through one stretch, in °C. It falls from `entering` to `leaving`, on a curve that
// levels off at `floor`.
pub data Passage {
  stretch: Stretch,
  span: Span,
  cooling: Cooling,
  entering: Degrees,
  leaving: Degrees,
  floor: Degrees,
} where 0 <= span.bottom < span.top, floor <= leaving <= entering

// Says that the passages run from the stove to `height`, and keep the gas above the outside air.
pub spec fn is_route(route: [Passage], height: Int, stove_gas: F64, outside: F64) -> Bool {
  are_joined(route)
    and route[0].entering == stove_gas
    and route[route.size - 1].span.top == height
    and every passage in route { outside <= passage.floor }
}

// Says that each passage starts where the last one ended, with the gas as it left that one.
pub spec fn are_joined(route: [Passage]) -> Bool {
  route.size >= 1
    and route[0].span.bottom == 0
    and (every i in 1..route.size {
      route[i].span.bottom == route[i - 1].span.top and route[i].entering == route[i - 1].leaving
    })
    and every j in 0..route.size {
      every i in 0..j {
        route[i].span.top <= route[j].span.bottom and route[j].entering <= route[i].leaving
      }
    }
}

// Returns a passage for each stretch, from the stove up.
pub fn follow(flue: Flue, flow: Flow, stove_gas: Celsius, outside: Celsius) -> List<Passage> {
  require outside <= stove_gas and flue.has_no_air_below(outside)
  claim is_route(result, flue.height(), to_float(stove_gas), to_float(outside))
  claim result.size == flue.stretches.size
  claim every i, stretch in flue.stretches {
    result[i].stretch == stretch and result[i].span.top == stretch.top
  }

  claim never panics except [curves.library_is_wrong]

  var passages = List<Passage>(), bottom = 0, entering = to_float(stove_gas)
  stretches = flue.stretches
  proof to_float_keeps_order(outside, stove_gas)
  for at, stretch in stretches {
    invariant passages.size == at
    invariant to_float(outside) <= entering <= to_float(stove_gas)
    invariant bottom == if at == 0 { 0 } else { stretches[at - 1].top }
    invariant entering == if at == 0 { to_float(stove_gas) } else { passages[at - 1].leaving }
    invariant every i in 0..at {
      passages[i].stretch == stretches[i] and passages[i].span.top == stretches[i].top
    }

    invariant at == 0 or is_route(passages, bottom, to_float(stove_gas), to_float(outside))

    cooling = stretch.cooling(flow)

    // Air that's warmer than the gas leaves it as it is.
    proof to_float_keeps_order(outside, stretch.air.temperature(outside))
    floor = min(to_float(stretch.air.temperature(outside)), entering)
    leaving = part_way(floor, entering, cooling.kept_over(stretch.top - bottom))
    span = Span { bottom, top: stretch.top }
    passages.push(Passage { stretch, span, cooling, entering, leaving, floor })
    bottom = stretch.top
    entering = leaving
  }

  passages
}

pub fn Passage.gas_at(self, height: Millimeters) -> F64 {
  require @span.bottom < height <= @span.top
  claim @leaving <= result <= @entering
  claim if height == @span.top { result == @leaving }

  // The math library doesn't promise that its rounding keeps the curve in order.
  if height == @span.top { return @leaving }
  max(part_way(@floor, @entering, @cooling.kept_over(height - @span.bottom)), @leaving)
}

pub fn Passage.wall_beside(self, gas: F64) -> F64 {
  require @leaving <= gas <= @entering
  claim @floor <= result <= gas

  part_way(@floor, gas, @cooling.wall_share)
}

// Within a stretch the wall follows the gas down, so it's coldest at the top.
pub fn Passage.coldest_wall(self) -> F64 { @wall_beside(@leaving) }

pub proof fn wall_follows_gas(passage: Passage, cooler: F64, warmer: F64) {
  require passage.leaving <= cooler <= warmer <= passage.entering
  claim passage.wall_beside(cooler) <= passage.wall_beside(warmer)

  part_way_keeps_order(passage.floor, cooler, warmer, passage.cooling.wall_share)
}

fn part_way(cold: F64, hot: F64, share: Share) -> F64 {
  require -1e18 <= cold <= hot <= 1e18
  claim cold <= result <= hot

  // With a share of 1, rounding alone can put the sum just above `hot`.
  min(cold + (hot - cold) * share, hot)
}

// Rounding never gives cooler gas a warmer wall.
proof fn part_way_keeps_order(cold: F64, warm: F64, hot: F64, share: Share) {
  require -1e18 <= cold <= warm <= hot <= 1e18
  claim part_way(cold, warm, share) <= part_way(cold, hot, share)
}
