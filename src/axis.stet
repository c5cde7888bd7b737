// Places heights and temperatures on the page.
import ./cells { Span }

// Runs from `low` at the pixel `start` to `high` at the pixel `end`, which may be the smaller.
pub data Axis { low: Int, high: Int, start: F64, end: F64 } where 1 <= high - low <= Int.max_value()

const max_intervals = 8

// Rounds to a hundredth of a pixel, to keep the file short.
pub fn Axis.pixel(self, value: F64) -> F64 {
  share = (value - F64(@low)) / F64(@high - @low)
  (@start + share * (@end - @start)).round_to(2)
}

// Returns the round values to label, which are 1, 2 or 5 times a power of ten apart.
pub fn Axis.ticks(self) -> List<Int> {
  step = tick_step(@high - @low)
  first = @low.ceil_div(step)
  List.filled_by(@high.floor_div(step) - first + 1, i => (first + i) * step)
}

// Returns the middle row of a label for each span, on an axis that runs up the page. Each is beside
// its span's middle, unless it has to move to keep its `room` clear and stay within the axis.
pub fn Axis.label_rows(self, spans_up: [Span], room: F64) -> List<F64> {
  claim result.size == spans_up.size

  var rows = List<F64>(), lowest = @start - room / 2.0
  for at, span in spans_up {
    middle = @pixel((F64(span.bottom) + F64(span.top)) / 2.0).round()
    highest = @end + room * (F64(spans_up.size - at) - 0.5)
    row = max(min(middle, lowest), highest)
    rows.push(row)
    lowest = row - room
  }

  rows
}

fn tick_step(range: Int) -> Int {
  claim result >= 1

  var power = 1
  loop {
    decreases Int.max_value() - power

    for digit in [1, 2, 5] {
      if range / (digit * power) <= max_intervals { return digit * power }
    }

    power *= 10
  }
}
