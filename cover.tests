test "the order decides which of the spare transmitters go" {
  coverage = [Regions.of([0, 1]), Regions.of([1, 2]), Regions.of([0, 2])]
  targets = Regions.of([0, 1, 2])
  expect without_spares(coverage, [0, 1, 2], targets) == [1, 2]
  expect without_spares(coverage, [2, 1, 0], targets) == [1, 0]
  expect without_spares(coverage, [], targets).is_empty()
}

test "spares are dropped from a long list in time" {
  coverage = List.filled_by(50_000, id => Regions.only(id % 2))
  picked = List.filled_by(coverage.size, id => id)
  expect without_spares(coverage, picked, Regions.of([0, 1])) == [49_998, 49_999]
}
