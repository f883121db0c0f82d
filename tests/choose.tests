// Plans warnings from scratch.
import coverage { Network, Region, Regions }
import ../test/support/networks { network_of }
import ./model { World }
import ./worlds { random_world }

test "a plan has the transmitters, the outside regions and the unreachable targets" {
  plan = network_of([[0, 1, 64], [5], [2, 127]]).choose(Regions.of([0, 1, 2, 3]))
  expect plan.transmitters == [0, 2]
  expect plan.outside.list() == [64, 127]
  expect plan.unreachable.list() == [3]
}

test "with no targets, nothing is switched on" {
  plan = network_of([[0], []]).choose(Regions {})
  expect plan.transmitters.is_empty() and plan.outside.is_empty() and plan.unreachable.is_empty()
}

test "with no transmitters, every target is unreachable" {
  plan = Network.new().choose(Regions.of([0, 127]))
  expect plan.transmitters.is_empty() and plan.unreachable.list() == [0, 127]
}

test "the widest transmitter is dropped if the others that are needed do its job" {
  network = network_of([[0, 1, 2, 3], [0, 1, 4], [2, 3, 5]])
  expect network.choose(Regions.of([0, 1, 2, 3, 4, 5])).transmitters == [1, 2]
}

test "of two transmitters that are alike, the first is used" {
  expect network_of([[7, 8], [7, 8]]).choose(Regions.of([7])).transmitters == [0]
}

test "all 128 regions can be targets, each with its own transmitter" {
  every_region = List.filled_by(128, region => Region(region))
  plan = network_of(every_region.map(region => [region])).choose(Regions.of(every_region))
  expect plan.transmitters.size == 128 and plan.outside.is_empty() and plan.unreachable.is_empty()
}

test "two narrow transmitters beat a wide one that spills" {
  expect network_of([[0, 1, 9], [0], [1]]).choose(Regions.of([0, 1])).transmitters == [1, 2]
}

test "a region that several transmitters spill into is counted once" {
  // Each target's own cheapest transmitter wakes one region, which would make three in all.
  network = network_of([[0, 10], [1, 11], [2, 12], [0, 20, 21], [1, 20, 21], [2, 20, 21]])
  plan = network.choose(Regions.of([0, 1, 2]))
  expect plan.transmitters == [3, 4, 5] and plan.outside.list() == [20, 21]
}

test "two villages are woken in place of a city" {
  var network = network_of([[0, 1], [0, 2, 3]])
  expect network.choose(Regions.of([0])).transmitters == [0]

  for (region, people) in [(0, 9_000), (1, 500_000), (2, 300), (3, 400)] {
    network.set_population(region, people)
  }

  plan = network.choose(Regions.of([0]))
  expect plan.transmitters == [1] and plan.outside_people == 700
}

test "of two choices that wake as many people, the one with fewer regions wins" {
  var network = network_of([[0, 2, 3], [0, 1]])
  for (region, people) in [(1, 700), (2, 300), (3, 400)] { network.set_population(region, people) }
  expect network.choose(Regions.of([0])).transmitters == [1]
}

test "one person outweighs all the other regions, if they're empty" {
  var network = network_of([[0, 127], List.filled_by(127, region => Region(region))])
  network.set_population(127, 1)
  plan = network.choose(Regions.of([0]))
  expect plan.transmitters == [1] and plan.outside.count() == 126 and plan.outside_people == 0
}

test "the largest populations don't overflow" {
  largest = (1 << 48) - 1
  var network = network_of([List.filled_by(128, region => Region(region))])
  for region in 0..128 { network.set_population(region, largest) }
  expect network.choose(Regions.of([0])).outside_people == 127 * largest
  expect network.choose(Regions {}).outside_people == 0
}

test "no list of transmitters does better, in any world" (drawn: World) {
  world = World { ..drawn, coverage: copy drawn.coverage.first_items(7) }
  plan = world.choose(max_steps: none)
  world.expect_sound(plan)
  expect not plan.was_cut_short
  expect world.cost(plan.outside.list()) == world.least_cost()
}

test "no list of transmitters does better, where they overlap a lot" (seed: u32) {
  world = random_world(seed, targets: 4, others: 9, transmitters: 8)
  plan = world.choose(max_steps: none)
  world.expect_sound(plan)
  expect not plan.was_cut_short
  expect world.cost(plan.outside.list()) == world.least_cost()
}

// These are large enough that the bound seldom settles them, and the search has to branch.
test "no set of outside regions does better, with many transmitters" (seed: u32) {
  world = random_world(seed, targets: 14, others: 11, transmitters: 60)
  plan = world.choose(max_steps: none)
  world.expect_sound(plan)
  expect not plan.was_cut_short
  expect world.cost(plan.outside.list()) == world.least_cost_by_regions()
}

// No model can search 128 regions. But renumbering sends the search down other paths, so a wrong
// cut would be likely to show up as a different cost.
test "at full size, the cost doesn't depend on how things are numbered" (seed: u32) {
  world = random_world(seed, targets: 30, others: 98, transmitters: 90)
  mirrored = World {
    coverage: world.coverage.reversed().map(reached => reached.map(mirror)),
    targets: world.targets.map(mirror),
    populations: Map.of_pairs(world.populations.map((region, people) => (mirror(region), people))),
  }

  plan = world.choose(max_steps: none)
  mirrored_plan = mirrored.choose(max_steps: none)
  world.expect_sound(plan)
  mirrored.expect_sound(mirrored_plan)
  expect world.cost(plan.outside.list()) == mirrored.cost(mirrored_plan.outside.list())
}

fn mirror(region: Region) -> Region { 127 - region }
