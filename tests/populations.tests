// Plans with populations that are missing, or out of range.
import coverage { Plan, Population, Regions }
import ../test/support/networks { network_of }
import ./worlds { random_world }

test "a region that's woken is uncounted until its population is set, even to 0" {
  targets = Regions.of([0])
  var network = network_of([[0, 1], [0, 2]])
  network.set_population(2, 5)
  unknown = network.choose(targets)
  expect unknown.transmitters == [0] and unknown.outside.list() == [1]
  expect unknown.outside_people == 0 and unknown.uncounted.list() == [1]

  network.set_population(1, 0)
  expect network.choose(targets) == Plan { ..unknown, uncounted: Regions {} }
}

test "supplying a missing population can change the plan" {
  var network = network_of([[0, 1], [0, 2]])
  network.set_population(2, 5)
  network.set_population(1, 9_000)
  plan = network.choose(Regions.of([0]))
  expect plan.transmitters == [1] and plan.outside.list() == [2]
  expect plan.outside_people == 5 and plan.uncounted.is_empty()
}

test "with no populations, every outside region is uncounted, and no other" {
  plan = network_of([[0, 1, 2], [0, 3]]).choose(Regions.of([0]))
  expect plan.transmitters == [1] and plan.outside.list() == [3]
  expect plan.outside_people == 0 and plan.uncounted.list() == [3]
}

expect Population.of(-1) is none and Population.of(1 << 48) is none

test "a target's own population doesn't change the plan" (seed: u32, people: Population) {
  world = random_world(seed, targets: 14, others: 11, transmitters: 60)
  targets = Regions.of(world.targets)
  var crowded = world.network()
  for target in world.targets { crowded.set_population(target, people) }
  for max_steps in [0, 1, 1 << 12] {
    expect crowded.choose(targets, max_steps) == world.network().choose(targets, max_steps)
  }
}

test "setting the missing populations to 0 changes nothing but what's uncounted" (seed: u32) {
  world = random_world(seed, targets: 14, others: 11, transmitters: 60)
  targets = Regions.of(world.targets)
  var filled = world.network()
  for region in 0..128 {
    if not world.populations.has(region) { filled.set_population(region, 0) }
  }

  for max_steps in [0, 1, 1 << 12] {
    plan = world.network().choose(targets, max_steps)
    expect filled.choose(targets, max_steps) == Plan { ..plan, uncounted: Regions {} }
  }
}
