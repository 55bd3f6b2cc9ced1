test "any gap stops being divided, in the end" {
  before = List.filled_by(1000, i => i)
  solver = Solver { before, after: before[300..] + before[..300], seed: 1 }
  expect solver.solve_or_divide(Change.whole(1000, 1000), max_divisions - 1) is :divided(_)
  expect solver.solve_or_divide(Change.whole(1000, 1000), max_divisions) is :solved(_)
}
