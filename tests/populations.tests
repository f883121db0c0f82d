// Plans with populations that are missing, or out of range.
import coverage { Plan, Population, Regions }
import ../test/support/networks { network_of }

test "a region that's woken is uncounted until its population is set, even to 0" {
  targets = Regions.of([0])
  var network = network_of([[0, 1], [0, 2]])
  network.set_population(2, 5)
  unknown = network.choose(targets)
  expect unknown.transmitters == [0] and unknown.outside.list() == [1]
  expect unknown.outside_people == 0 and unknown.uncounted.list() == [1]

  network.set_population(1, 0)
  expect network.choose(targets) == Plan { ..unknown, uncounted: Regions {} }
}

test "supplying a missing population can change the plan" {
  var network = network_of([[0, 1], [0, 2]])
  network.set_population(2, 5)
  network.set_population(1, 9_000)
  plan = network.choose(Regions.of([0]))
  expect plan.transmitters == [1] and plan.outside.list() == [2]
  expect plan.outside_people == 5 and plan.uncounted.is_empty()
}

test "with no populations, every outside region is uncounted, and no other" {
  plan = network_of([[0, 1, 2], [0, 3]]).choose(Regions.of([0]))
  expect plan.transmitters == [1] and plan.outside.list() == [3]
  expect plan.outside_people == 0 and plan.uncounted.list() == [3]
}

expect Population.of(-1) is none and Population.of(1 << 48) is none
