// Takes transmitters out of service, and puts them back.
import coverage { Network, Plan, Regions, Transmitter, UnknownTransmitter }
import ../test/support/networks { network_of }
import ./model { World, subset }
import ./worlds { random_world }

// Transmitters 0 and 1 are alike. Of the targets 0 to 3, only transmitter 4 reaches region 2, and
// none reaches region 3.
fn with_outages(failed: [Transmitter]) -> (Network, Regions) {
  var network = network_of([[0, 1, 5], [0, 1, 5], [0, 6], [1, 6], [2]])
  network.set_population(5, 10)
  network.set_population(6, 900)
  for id in failed { network.set_in_service(id, false) }
  (network, Regions.of([0, 1, 2, 3]))
}

test "a plan does without the transmitters that are out of service, until they're back" {
  (working, targets) = with_outages([])
  first = working.choose(targets)
  expect first.transmitters == [0, 4] and first.unreachable.list() == [3]
  expect first.cut_off.is_empty()

  var network = working
  for id in [0, 4] { network.set_in_service(id, false) }
  by_twin = network.choose(targets)
  expect by_twin.transmitters == [1] and by_twin.outside.list() == [5]
  expect by_twin.unreachable.list() == [2, 3] and by_twin.cut_off.list() == [2]

  network.set_in_service(1, false)
  louder = network.choose(targets)
  expect louder.transmitters == [2, 3] and louder.outside.list() == [6]
  expect louder.outside_people == 900

  for id in [0, 1, 4] { network.set_in_service(id, true) }
  expect network.choose(targets) == first
}

test "marking a transmitter twice is the same as marking it once" {
  var network = with_outages([0, 0]).0
  expect network == with_outages([0]).0

  for _ in 0..2 {
    network.set_in_service(0, true)
    expect network == with_outages([]).0
  }
}

test "marking a transmitter that doesn't exist is refused, and changes nothing" {
  var network = with_outages([4]).0
  unknown = each(-1, 5, Int.min_value(), Int.max_value())
  is_working = each(false, true)
  expect network.set_in_service(unknown, is_working) fails UnknownTransmitter { number: unknown }
  expect network == with_outages([4]).0
}

test "a transmitter that's added during an outage gets the next number, and works" {
  (failing, targets) = with_outages([4])
  var network = failing
  expect network.add_transmitter(Regions.of([2])) == 5
  expect network.choose(targets).transmitters == [0, 5]
}

test "a list's transmitters that are out of service wake nobody, and are to be dropped" {
  (network, targets) = with_outages([0, 4])
  dead = network.compare(targets, each([0, 4], [4, 0, 4]))
  expect dead.verdict == :misses_targets and dead.missed.list() == [0, 1]
  expect dead.outside.is_empty() and dead.out_of_service == [0, 4]
  expect dead.to_add == [1] and dead.to_drop == [0, 4]

  partly = network.compare(targets, [1, 4])
  expect partly.verdict == :wakes_as_many and partly.out_of_service == [4]
  expect partly.to_add.is_empty() and partly.to_drop == [4]
}

test "a transmitter that never reached anyone is still listed as out of service" {
  var network = network_of([[], []])
  network.set_in_service(1, false)
  expect network.compare(Regions {}, [0, 1]).out_of_service == [1]
}

test "a repaired transmitter doesn't take over a live warning, unless it's listed" {
  var network = network_of([[0, 5], [0, 6]], [(5, 10), (6, 900)])
  target = Regions.only(0)
  network.set_in_service(0, false)
  replaced = network.update(target, [0], heard_earlier: Regions.only(127))
  expect replaced.switch_on == [1] and replaced.switch_off == [0]
  expect replaced.heard_so_far.list() == [0, 5, 6, 127]

  network.set_in_service(0, true)
  left_alone = network.update(target, [1])
  expect left_alone.switch_on.is_empty() and left_alone.switch_off.is_empty()
  expect network.update(target, [0, 1]).switch_off == [1]
}

test "an outage gives the plan of a network that's rebuilt without it" (seed: u32, pick: u16) {
  drawn = random_world(seed, targets: 6, others: 9, transmitters: 16)
  everyone = drawn.all_transmitters()
  world = World { ..drawn, failed: subset(everyone, pick) }
  working = world.working(everyone)
  rebuilt = World { ..drawn, coverage: working.map(id => drawn.coverage[id]) }
  for max_steps in [0, 1, 1 << 12] {
    plan = world.choose(max_steps)
    world.expect_sound(plan)

    renumbered = rebuilt.choose(max_steps)
    transmitters = renumbered.transmitters.map(id => working[id])
    expect plan == Plan { ..renumbered, transmitters, cut_off: plan.cut_off }
  }
}
