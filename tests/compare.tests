// Sets a caller's list beside the plan.
import coverage { Comparison, Regions, Transmitter, UnknownTransmitter }
import ../test/support/networks { network_of }
import ./model { World, subset }
import ./worlds { random_world }

// For regions 0, 1 and 2, the plan is transmitter 2, and region 2 is unreachable.
fn compare_with(proposed: [Transmitter]) -> Comparison {
  var network = network_of([[0], [1, 8], [0, 1, 8], [0, 1, 9], [10]])
  network.set_population(8, 50)
  network.set_population(9, 900)
  network.compare(Regions.of([0, 1, 2]), proposed)
}

test "a list that wakes more people is told what to change" {
  comparison = compare_with([4, 3, 4])
  expect comparison.verdict == :wakes_more and comparison.missed.is_empty()
  expect comparison.outside.list() == [9, 10] and comparison.outside_people == 900
  expect comparison.plan.outside_people == 50 and comparison.plan.unreachable.list() == [2]
  expect comparison.to_add == [2] and comparison.to_drop == [3, 4]
}

test "a list that wakes nobody outside still loses if it misses a target" {
  comparison = compare_with([0])
  expect comparison.verdict == :misses_targets and comparison.missed.list() == [1]
  expect compare_with([]).missed.list() == [0, 1]
}

test "a list can differ from the plan and wake as many" {
  expect compare_with([1, 0]).verdict == :wakes_as_many
}

test "an extra region counts against a list, even if it has no population" {
  expect compare_with([2, 4]).verdict == :wakes_more
}

test "a list has its own uncounted regions, whatever the verdict" {
  targets = Regions.of([0, 9])
  var network = network_of([[0, 1], [0, 2, 3], [4]])
  network.set_population(1, 100)
  network.set_population(2, 500)
  plan = network.choose(targets)
  expect plan.transmitters == [0] and plan.outside.list() == [1] and plan.outside_people == 100
  expect plan.unreachable.list() == [9] and plan.uncounted.is_empty()

  wider = network.compare(targets, [1])
  expect wider.verdict == :wakes_more and wider.outside.list() == [2, 3]
  expect wider.outside_people == 500 and wider.uncounted.list() == [3]

  astray = network.compare(targets, [2])
  expect astray.verdict == :misses_targets and astray.missed.list() == [0]
  expect astray.outside.list() == [4]
  expect astray.outside_people == 0 and astray.uncounted.list() == [4]
}

test "a list can beat a plan that was cut short" {
  network = network_of([[0, 1, 8, 9], [0, 1, 7]])
  comparison = network.compare(Regions.of([0, 1]), [1], max_steps: 0)
  expect comparison.plan.was_cut_short and comparison.verdict == :wakes_fewer
  expect comparison.plan.uncounted.list() == [8, 9] and comparison.uncounted.list() == [7]
}

test "a transmitter that doesn't exist is refused" {
  unknown = each(-1, 5, Int.max_value())
  expect compare_with([0, unknown]) fails UnknownTransmitter { number: unknown }
}

test "of several transmitters that don't exist, the first in the list is named" {
  network = network_of([[0], [1]])
  expect network.compare(Regions.only(0), [1, 7, -1]) fails UnknownTransmitter { number: 7 }
  expect network.update(Regions.only(0), [-1, 7]) fails UnknownTransmitter { number: -1 }
}

expect "{UnknownTransmitter { number: 5 }}" == "the network has no transmitter 5"

test "a comparison agrees with the model" (seed: u32, pick: u8, outages: u8) {
  drawn = random_world(seed, targets: 3, others: 4, transmitters: 8)
  world = World { ..drawn, failed: subset(drawn.all_transmitters(), each(0, Int(outages))) }
  proposed = subset(drawn.all_transmitters(), pick)
  comparison = world.network().compare(Regions.of(world.targets), proposed.reversed() + proposed)
  expect comparison.plan == world.network().choose(Regions.of(world.targets))

  missed = world.unwarned(proposed).filter(target => not world.unreachable().has(target))
  cost = world.cost(world.outside(proposed))
  expect comparison.missed.list() == missed
  expect comparison.outside.list() == world.outside(proposed)
  expect comparison.outside_people == cost.0
  expect comparison.uncounted.list() == world.uncounted(proposed)
  expect comparison.out_of_service == proposed.filter(id => world.failed.has(id))

  if not missed.is_empty() {
    expect comparison.verdict == :misses_targets
  } else if cost == world.least_cost() {
    expect comparison.verdict == :wakes_as_many
  } else {
    expect comparison.verdict == :wakes_more
  }

  chosen = comparison.plan.transmitters
  expect comparison.to_add == chosen.filter(id => not proposed.has(id))
  expect comparison.to_drop == proposed.filter(id => not chosen.has(id))
}
