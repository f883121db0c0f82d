// Plans warnings from scratch.
import coverage { Network, Region, Regions }
import ../test/support/networks { network_of }

test "a plan has the transmitters, the outside regions and the unreachable targets" {
  plan = network_of([[0, 1, 64], [5], [2, 127]]).choose(Regions.of([0, 1, 2, 3]))
  expect plan.transmitters == [0, 2]
  expect plan.outside.list() == [64, 127]
  expect plan.unreachable.list() == [3]
}

test "with no targets, nothing is switched on" {
  plan = network_of([[0], []]).choose(Regions {})
  expect plan.transmitters.is_empty() and plan.outside.is_empty() and plan.unreachable.is_empty()
}

test "with no transmitters, every target is unreachable" {
  plan = Network.new().choose(Regions.of([0, 127]))
  expect plan.transmitters.is_empty() and plan.unreachable.list() == [0, 127]
}

test "the widest transmitter is dropped if the others that are needed do its job" {
  network = network_of([[0, 1, 2, 3], [0, 1, 4], [2, 3, 5]])
  expect network.choose(Regions.of([0, 1, 2, 3, 4, 5])).transmitters == [1, 2]
}

test "of two transmitters that are alike, the first is used" {
  expect network_of([[7, 8], [7, 8]]).choose(Regions.of([7])).transmitters == [0]
}

test "all 128 regions can be targets, each with its own transmitter" {
  every_region = List.filled_by(128, region => Region(region))
  plan = network_of(every_region.map(region => [region])).choose(Regions.of(every_region))
  expect plan.transmitters.size == 128 and plan.outside.is_empty() and plan.unreachable.is_empty()
}

test "two narrow transmitters beat a wide one that spills" {
  expect network_of([[0, 1, 9], [0], [1]]).choose(Regions.of([0, 1])).transmitters == [1, 2]
}

test "a region that several transmitters spill into is counted once" {
  // Each target's own cheapest transmitter wakes one region, which would make three in all.
  network = network_of([[0, 10], [1, 11], [2, 12], [0, 20, 21], [1, 20, 21], [2, 20, 21]])
  plan = network.choose(Regions.of([0, 1, 2]))
  expect plan.transmitters == [3, 4, 5] and plan.outside.list() == [20, 21]
}

test "two villages are woken in place of a city" {
  var network = network_of([[0, 1], [0, 2, 3]])
  expect network.choose(Regions.of([0])).transmitters == [0]

  for (region, people) in [(0, 9_000), (1, 500_000), (2, 300), (3, 400)] {
    network.set_population(region, people)
  }

  plan = network.choose(Regions.of([0]))
  expect plan.transmitters == [1] and plan.outside_people == 700
}

test "of two choices that wake as many people, the one with fewer regions wins" {
  var network = network_of([[0, 2, 3], [0, 1]])
  for (region, people) in [(1, 700), (2, 300), (3, 400)] { network.set_population(region, people) }
  expect network.choose(Regions.of([0])).transmitters == [1]
}

test "one person outweighs all the other regions, if they're empty" {
  var network = network_of([[0, 127], List.filled_by(127, region => Region(region))])
  network.set_population(127, 1)
  plan = network.choose(Regions.of([0]))
  expect plan.transmitters == [1] and plan.outside.count() == 126 and plan.outside_people == 0
}

test "the largest populations don't overflow" {
  largest = (1 << 48) - 1
  var network = network_of([List.filled_by(128, region => Region(region))])
  for region in 0..128 { network.set_population(region, largest) }
  expect network.choose(Regions.of([0])).outside_people == 127 * largest
  expect network.choose(Regions {}).outside_people == 0
}
