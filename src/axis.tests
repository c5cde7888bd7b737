fn ticks(low: Int, high: Int) -> List<Int> { Axis { low, high, start: 0.0, end: 1.0 }.ticks() }

test "an axis may run up the page" {
  axis = Axis { low: 0, high: 3000, start: 600.0, end: 100.0 }
  expect [0.0, 1000.0, 3000.0].map(height => axis.pixel(height)) == [600.0, 433.33, 100.0]
}

test "ticks are round, and stay on the axis" {
  expect ticks(0, 1) == [0, 1]
  expect ticks(-23, 204) == [0, 50, 100, 150, 200]
  expect ticks(-40, 65) == [-40, -20, 0, 20, 40, 60]
}

test "any height has a few ticks" (height: Int) {
  if height >= 1 { expect 2 <= ticks(0, height).size <= max_intervals + 1 }
}

test "labels keep their places if there's room, and stack up within the axis if there isn't" {
  heights = Axis { low: 0, high: 500, start: 500.0, end: 0.0 }
  (middles, rows) = each(
    ([100, 250, 400], [400.0, 250.0, 100.0]),
    ([1, 2, 3], [480.0, 440.0, 400.0]),
    ([250, 251, 252], [250.0, 210.0, 170.0]),
    ([497, 498, 499], [100.0, 60.0, 20.0]),
  )

  spans = middles.map(middle => Span { bottom: middle - 1, top: middle + 1 })
  expect heights.label_rows(spans, 40.0) == rows
}
