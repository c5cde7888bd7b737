// Each # is a wet cell.
fn runs(cells: Str) -> List<(Int, Int)> {
  find(cells.bytes.map(cell => cell == '#')).map(band => (Int(band.first), Int(band.last)))
}

test "a dry flue has no bands" {
  expect runs("").is_empty()
  expect runs("...").is_empty()
}

test "a band may touch either end" {
  expect runs("###") == [(0, 2)]
  expect runs("#..") == [(0, 0)]
  expect runs(".##") == [(1, 2)]
}

test "one dry cell separates two bands" { expect runs("##.#..###.") == [(0, 1), (3, 3), (6, 8)] }
