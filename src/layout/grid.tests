// Cells 0 to 2 are in the top row, and 3 to 5 are below them.
fn two_rows(threads: [(Size, Size, F64)]) -> Grid {
  var grid = Grid.new(2)
  for cell in 0..6 { _ = grid.add(cell / 3, 10.0, 10.0) }
  for (upper, lower, weight) in threads { grid.tie(upper, lower, weight) }
  grid
}

test "threads that needn't cross are untangled" {
  var grid = two_rows([(0, 5, 1.0), (1, 4, 2.0), (2, 3, 3.0)])
  expect grid.crossings() == 2.0 + 3.0 + 6.0
  grid.arrange()
  expect grid.crossings() == 0.0
}

test "the heaviest thread runs straight down" {
  var grid = two_rows([(0, 3, 1.0), (0, 4, 1.0), (0, 5, 9.0)])
  grid.arrange()
  expect (grid.cells[0].x - grid.cells[5].x).abs() < 1.0
}

test "crossings are counted as by comparing every two cells, and arranging adds none" (
  pairs: List<(u8, u8)>,
) {
  var grid = two_rows(pairs.map(((a, b)) => (Size(a % 3), Size(3 + b % 3), 1.0)))
  plain = grid.crossings_between(0, 1) + grid.crossings_between(0, 2) + grid.crossings_between(1, 2)
  expect grid.crossings() == plain
  grid.arrange()
  expect grid.crossings() <= plain
}
