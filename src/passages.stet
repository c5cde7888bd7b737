// Follows the gas through a flue's stretches. Nothing here depends on how the cells are cut.
import ./cells { Millimeters, Span }
import ./combustion { Flow }
import ./curves { Share }
import ./flue { Cooling, Flue, Stretch }
import ./temperature { Celsius, to_float }

// The gas's way through one stretch, in °C. It falls from `entering` to `leaving`, on a curve that
// levels off at `floor`.
pub data Passage {
  stretch: Stretch,
  span: Span,
  cooling: Cooling,
  entering: F64,
  leaving: F64,
  floor: F64,
} where 0 <= span.bottom < span.top, -274.0 <= floor <= leaving <= entering <= 1e18

// Returns a passage for each stretch, from the stove up.
pub fn follow(flue: Flue, flow: Flow, stove_gas: Celsius, outside: Celsius) -> List<Passage> {
  var passages = List<Passage>(), bottom = 0, entering = to_float(stove_gas)
  for stretch in flue.stretches() {
    cooling = stretch.cooling(flow)

    // Air that's warmer than the gas leaves it as it is.
    floor = min(to_float(stretch.air.temperature(outside)), entering)
    leaving = part_way(floor, entering, cooling.kept_over(stretch.top - bottom))
    span = Span { bottom, top: stretch.top }
    passages.push(Passage { stretch, span, cooling, entering, leaving, floor })
    bottom = stretch.top
    entering = leaving
  }

  passages
}

pub fn Passage.gas_at(self, height: Millimeters) -> F64 {
  require @span.bottom < height <= @span.top
  claim @leaving <= result <= @entering
  claim if height == @span.top { result == @leaving }

  // The math library doesn't promise that its rounding keeps the curve in order.
  if height == @span.top { return @leaving }
  max(part_way(@floor, @entering, @cooling.kept_over(height - @span.bottom)), @leaving)
}

pub fn Passage.wall_beside(self, gas: F64) -> F64 {
  require @leaving <= gas <= @entering

  part_way(@floor, gas, @cooling.wall_share)
}

// Within a stretch the wall follows the gas down, so it's coldest at the top.
pub fn Passage.coldest_wall(self) -> F64 { @wall_beside(@leaving) }

fn part_way(cold: F64, hot: F64, share: Share) -> F64 {
  require -1e18 <= cold <= hot <= 1e18
  claim cold <= result <= hot

  // With a share of 1, rounding alone can put the sum just above `hot`.
  min(cold + (hot - cold) * share, hot)
}

// Rounding never gives cooler gas a warmer wall.
pub proof fn part_way_keeps_order(cold: F64, warm: F64, hot: F64, share: Share) {
  require -1e18 <= cold <= warm <= hot <= 1e18
  claim part_way(cold, warm, share) <= part_way(cold, hot, share)
}
