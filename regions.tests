test "a region's number is its bit in the mask" {
  region = each(0..128)
  set = Regions.only(region)
  expect set.mask == u128.wrap(1).shl(region)
  expect set.list() == [region] and set.count() == 1
}

test "the empty set and the full set" {
  expect Regions {}.is_empty() and Regions {}.count() == 0
  full = Regions { mask: u128.max_value }
  expect full.count() == 128 and full.list().size == 128
}

expect "{Regions.of([127, 0, 64, 63, 64])}" == "[0, 63, 64, 127]"
expect Region.of(128) is none and Region.of(-1) is none

test "the operations agree with a Set's" (left: List<Region>, right: List<Region>) {
  a = Regions.of(left)
  b = Regions.of(right)
  plain_a = Set.of(left)
  plain_b = Set.of(right)

  expect a.first() == left.min()
  expect a.count() == plain_a.size
  expect a.union(b).list() == plain_a.union(plain_b).keys().sorted()
  expect a.intersection(b).list() == plain_a.intersection(plain_b).keys().sorted()
  expect a.difference(b).list() == plain_a.difference(plain_b).keys().sorted()
  expect a.has_all(b) == plain_a.has_all(plain_b)
  expect a.has_any(b) == plain_a.has_any(plain_b)

  var visited = List<Region>()
  a.each(region => visited.push(region))
  expect visited == plain_a.keys().sorted()
}
