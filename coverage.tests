import ./test/support/networks { chain, network_of, valleys }

test "a plan has the transmitters, the outside regions and the unreachable targets" {
  plan = network_of([[0, 1, 64], [5], [2, 127]]).choose(Regions.of([0, 1, 2, 3]))
  expect plan.transmitters == [0, 2]
  expect plan.outside.list() == [64, 127]
  expect plan.unreachable.list() == [3]
}

test "with no targets, nothing is switched on" {
  plan = network_of([[0], []]).choose(Regions {})
  expect plan.transmitters.is_empty() and plan.outside.is_empty() and plan.unreachable.is_empty()
}

test "with no transmitters, every target is unreachable" {
  plan = Network.new().choose(Regions.of([0, 127]))
  expect plan.transmitters.is_empty() and plan.unreachable.list() == [0, 127]
}

test "the widest transmitter is dropped if the others that are needed do its job" {
  network = network_of([[0, 1, 2, 3], [0, 1, 4], [2, 3, 5]])
  expect network.choose(Regions.of([0, 1, 2, 3, 4, 5])).transmitters == [1, 2]
}

test "of two transmitters that are alike, the first is used" {
  expect network_of([[7, 8], [7, 8]]).choose(Regions.of([7])).transmitters == [0]
}

test "all 128 regions can be targets, each with its own transmitter" {
  every_region = List.filled_by(128, region => Region(region))
  plan = network_of(every_region.map(region => [region])).choose(Regions.of(every_region))
  expect plan.transmitters.size == 128 and plan.outside.is_empty() and plan.unreachable.is_empty()
}

test "two narrow transmitters beat a wide one that spills" {
  expect network_of([[0, 1, 9], [0], [1]]).choose(Regions.of([0, 1])).transmitters == [1, 2]
}

test "a region that several transmitters spill into is counted once" {
  // Each target's own cheapest transmitter wakes one region, which would make three in all.
  network = network_of([[0, 10], [1, 11], [2, 12], [0, 20, 21], [1, 20, 21], [2, 20, 21]])
  plan = network.choose(Regions.of([0, 1, 2]))
  expect plan.transmitters == [3, 4, 5] and plan.outside.list() == [20, 21]
}

test "two villages are woken in place of a city" {
  var network = network_of([[0, 1], [0, 2, 3]])
  expect network.choose(Regions.of([0])).transmitters == [0]

  for (region, people) in [(0, 9_000), (1, 500_000), (2, 300), (3, 400)] {
    network.set_population(region, people)
  }

  plan = network.choose(Regions.of([0]))
  expect plan.transmitters == [1] and plan.outside_people == 700
}

test "of two choices that wake as many people, the one with fewer regions wins" {
  var network = network_of([[0, 2, 3], [0, 1]])
  for (region, people) in [(1, 700), (2, 300), (3, 400)] { network.set_population(region, people) }
  expect network.choose(Regions.of([0])).transmitters == [1]
}

test "one person outweighs all the other regions, if they're empty" {
  var network = network_of([[0, 127], List.filled_by(127, region => Region(region))])
  network.set_population(127, 1)
  plan = network.choose(Regions.of([0]))
  expect plan.transmitters == [1] and plan.outside.count() == 126 and plan.outside_people == 0
}

test "the largest populations don't overflow" {
  largest = (1 << 48) - 1
  var network = network_of([List.filled_by(128, region => Region(region))])
  for region in 0..128 { network.set_population(region, largest) }
  expect network.choose(Regions.of([0])).outside_people == 127 * largest
  expect network.choose(Regions {}).outside_people == 0
}

test "even with no steps, a city isn't woken if its transmitter can just be swapped" {
  var network = network_of([[0, 1], [0]])
  network.set_population(1, 8_000_000)
  expect network.choose(Regions.of([0]), max_steps: 0).transmitters == [1]
}

test "one more step doesn't make the plan worse" {
  var network = network_of([[0, 3, 7], [1, 5], [2, 5], [0, 4, 6]])
  for (region, people) in [(3, 7_000), (4, 2_000), (5, 4_000), (6, 7_000), (7, 7_000)] {
    network.set_population(region, people)
  }

  expect network.choose(Regions.of([0, 1, 2]), max_steps: each(3, 4)).outside_people == 13_000
}

test "32 valleys that have nothing to do with each other are planned within the usual limit" {
  (network, targets) = valleys(32)
  plan = network.choose(targets, max_steps: 100_000)
  expect not plan.was_cut_short and plan.outside_people == 32 * (21_000 + 22_000)
}

test "a chain of 20 is cut short, unless the caller asks for no limit" {
  set_time_limit(120s)
  (network, targets) = chain(20)
  expect network.choose(targets).was_cut_short

  best = network.choose(targets, max_steps: none)
  expect not best.was_cut_short and best.outside.count() == 30

  // A higher limit isn't lowered to the default, and `compare` can do without a limit too.
  expect network.choose(targets, max_steps: 100_000_000) == best
  expect network.compare(targets, [0], max_steps: none).plan == best
}

test "a chain of 30 gets a plan, though the caller gave no limit" {
  set_time_limit(120s)
  (network, targets) = chain(30)
  plan = network.choose(targets)
  expect plan == network.choose(targets, max_steps: 100_000)
  expect cover.reach(network.coverage, plan.transmitters).has_all(targets)
  expect plan.unreachable.is_empty() and plan.outside.count() == 45 and plan.was_cut_short

  comparison = network.compare(targets, [0])
  expect comparison.plan == plan and comparison.verdict == :misses_targets
}

test "a chain of 30 is cut short in the first update, and left alone in the second" {
  set_time_limit(120s)
  (network, targets) = chain(30)
  first = network.update(targets, [])
  expect first.plan == network.choose(targets) and first.plan.was_cut_short
  expect first.switch_on == first.plan.transmitters
  expect first.newly_woken == first.plan.outside and first.newly_woken.count() == 45

  second = network.update(targets, first.plan.transmitters)
  expect second.switch_on.is_empty() and second.switch_off.is_empty()
  expect not second.plan.was_cut_short
}

test "a region that's woken is uncounted until its population is set, even to 0" {
  targets = Regions.of([0])
  var network = network_of([[0, 1], [0, 2]])
  network.set_population(2, 5)
  unknown = network.choose(targets)
  expect unknown.transmitters == [0] and unknown.outside.list() == [1]
  expect unknown.outside_people == 0 and unknown.uncounted.list() == [1]

  network.set_population(1, 0)
  expect network.choose(targets) == Plan { ..unknown, uncounted: Regions {} }
}

test "supplying a missing population can change the plan" {
  var network = network_of([[0, 1], [0, 2]])
  network.set_population(2, 5)
  network.set_population(1, 9_000)
  plan = network.choose(Regions.of([0]))
  expect plan.transmitters == [1] and plan.outside.list() == [2]
  expect plan.outside_people == 5 and plan.uncounted.is_empty()
}

test "with no populations, every outside region is uncounted, and no other" {
  plan = network_of([[0, 1, 2], [0, 3]]).choose(Regions.of([0]))
  expect plan.transmitters == [1] and plan.outside.list() == [3]
  expect plan.outside_people == 0 and plan.uncounted.list() == [3]
}

expect Population.of(-1) is none and Population.of(1 << 48) is none

// For regions 0, 1 and 2, the plan is transmitter 2, and region 2 is unreachable.
fn compare_with(proposed: [Transmitter]) -> Comparison {
  var network = network_of([[0], [1, 8], [0, 1, 8], [0, 1, 9], [10]])
  network.set_population(8, 50)
  network.set_population(9, 900)
  network.compare(Regions.of([0, 1, 2]), proposed)
}

test "a list that wakes more people is told what to change" {
  comparison = compare_with([4, 3, 4])
  expect comparison.verdict == :wakes_more and comparison.missed.is_empty()
  expect comparison.outside.list() == [9, 10] and comparison.outside_people == 900
  expect comparison.plan.outside_people == 50 and comparison.plan.unreachable.list() == [2]
  expect comparison.to_add == [2] and comparison.to_drop == [3, 4]
}

test "a list that wakes nobody outside still loses if it misses a target" {
  comparison = compare_with([0])
  expect comparison.verdict == :misses_targets and comparison.missed.list() == [1]
  expect compare_with([]).missed.list() == [0, 1]
}

test "a list can differ from the plan and wake as many" {
  expect compare_with([1, 0]).verdict == :wakes_as_many
}

test "an extra region counts against a list, even if it has no population" {
  expect compare_with([2, 4]).verdict == :wakes_more
}

test "a list has its own uncounted regions, whatever the verdict" {
  targets = Regions.of([0, 9])
  var network = network_of([[0, 1], [0, 2, 3], [4]])
  network.set_population(1, 100)
  network.set_population(2, 500)
  plan = network.choose(targets)
  expect plan.transmitters == [0] and plan.outside.list() == [1] and plan.outside_people == 100
  expect plan.unreachable.list() == [9] and plan.uncounted.is_empty()

  wider = network.compare(targets, [1])
  expect wider.verdict == :wakes_more and wider.outside.list() == [2, 3]
  expect wider.outside_people == 500 and wider.uncounted.list() == [3]

  astray = network.compare(targets, [2])
  expect astray.verdict == :misses_targets and astray.missed.list() == [0]
  expect astray.outside.list() == [4]
  expect astray.outside_people == 0 and astray.uncounted.list() == [4]
}

test "a list can beat a plan that was cut short" {
  network = network_of([[0, 1, 8, 9], [0, 1, 7]])
  comparison = network.compare(Regions.of([0, 1]), [1], max_steps: 0)
  expect comparison.plan.was_cut_short and comparison.verdict == :wakes_fewer
  expect comparison.plan.uncounted.list() == [8, 9] and comparison.uncounted.list() == [7]
}

test "a transmitter that doesn't exist is refused" {
  unknown = each(-1, 5, Int.max_value())
  expect compare_with([0, unknown]) fails UnknownTransmitter { number: unknown }
}

expect "{UnknownTransmitter { number: 5 }}" == "the network has no transmitter 5"

// Transmitters 0 and 1 are alike. Of the targets 0 to 3, only transmitter 4 reaches region 2, and
// none reaches region 3.
fn with_outages(failed: [Transmitter]) -> (Network, Regions) {
  var network = network_of([[0, 1, 5], [0, 1, 5], [0, 6], [1, 6], [2]])
  network.set_population(5, 10)
  network.set_population(6, 900)
  for id in failed { network.set_in_service(id, false) }
  (network, Regions.of([0, 1, 2, 3]))
}

test "a plan does without the transmitters that are out of service, until they're back" {
  (working, targets) = with_outages([])
  first = working.choose(targets)
  expect first.transmitters == [0, 4] and first.unreachable.list() == [3]
  expect first.cut_off.is_empty()

  var network = working
  for id in [0, 4] { network.set_in_service(id, false) }
  by_twin = network.choose(targets)
  expect by_twin.transmitters == [1] and by_twin.outside.list() == [5]
  expect by_twin.unreachable.list() == [2, 3] and by_twin.cut_off.list() == [2]

  network.set_in_service(1, false)
  louder = network.choose(targets)
  expect louder.transmitters == [2, 3] and louder.outside.list() == [6]
  expect louder.outside_people == 900

  for id in [0, 1, 4] { network.set_in_service(id, true) }
  expect network.choose(targets) == first
}

test "marking a transmitter twice is the same as marking it once" {
  var network = with_outages([0, 0]).0
  expect network == with_outages([0]).0

  for _ in 0..2 {
    network.set_in_service(0, true)
    expect network == with_outages([]).0
  }
}

test "marking a transmitter that doesn't exist is refused, and changes nothing" {
  var network = with_outages([4]).0
  unknown = each(-1, 5, Int.min_value(), Int.max_value())
  is_working = each(false, true)
  expect network.set_in_service(unknown, is_working) fails UnknownTransmitter { number: unknown }
  expect network == with_outages([4]).0
}

test "a transmitter that's added during an outage gets the next number, and works" {
  (failing, targets) = with_outages([4])
  var network = failing
  expect network.add_transmitter(Regions.of([2])) == 5
  expect network.choose(targets).transmitters == [0, 5]
}

test "a list's transmitters that are out of service wake nobody, and are to be dropped" {
  (network, targets) = with_outages([0, 4])
  dead = network.compare(targets, each([0, 4], [4, 0, 4]))
  expect dead.verdict == :misses_targets and dead.missed.list() == [0, 1]
  expect dead.outside.is_empty() and dead.out_of_service == [0, 4]
  expect dead.to_add == [1] and dead.to_drop == [0, 4]

  partly = network.compare(targets, [1, 4])
  expect partly.verdict == :wakes_as_many and partly.out_of_service == [4]
  expect partly.to_add.is_empty() and partly.to_drop == [4]
}

test "a transmitter that never reached anyone is still listed as out of service" {
  var network = network_of([[], []])
  network.set_in_service(1, false)
  expect network.compare(Regions {}, [0, 1]).out_of_service == [1]
}
