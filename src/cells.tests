fn edges(height: Millimeters, cell_height: Millimeters) -> List<(Int, Int)> {
  split(height, cell_height).map(span => (span.bottom, span.top))
}

test "a height that divides evenly has equal cells" {
  expect edges(300, 100) == [(0, 100), (100, 200), (200, 300)]
}

test "what's left over goes in the top cell" {
  expect edges(201, 100) == [(0, 100), (100, 200), (200, 201)]
}

test "a flue that's shorter than a cell is one cell" { expect edges(1, 100) == [(0, 1)] }

test "the largest heights don't overflow" {
  most = Int.max_value()
  expect edges(most, most - 1) == [(0, most - 1), (most - 1, most)]
}
