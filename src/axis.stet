// Places heights and temperatures on the page.

// Runs from `low` at the pixel `start` to `high` at the pixel `end`, which may be the smaller.
pub data Axis { low: Int, high: Int, start: F64, end: F64 } where 1 <= high - low <= Int.max_value()

const max_intervals = 8

// Rounds to a hundredth of a pixel, to keep the file short.
pub fn Axis.pixel(self, value: F64) -> F64 {
  share = (value - F64(@low)) / F64(@high - @low)
  (@start + share * (@end - @start)).round_to(2)
}

// Returns the round values to label, which are 1, 2 or 5 times a power of ten apart.
pub fn Axis.ticks(self) -> List<Int> {
  step = tick_step(@high - @low)
  first = @low.ceil_div(step)
  List.filled_by(@high.floor_div(step) - first + 1, i => (first + i) * step)
}

fn tick_step(range: Int) -> Int {
  claim result >= 1

  var power = 1
  loop {
    decreases Int.max_value() - power

    for digit in [1, 2, 5] {
      if range / (digit * power) <= max_intervals { return digit * power }
    }

    power *= 10
  }
}
