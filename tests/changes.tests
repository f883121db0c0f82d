// Changes the regions that transmitters reach, and plans again.
import coverage { Network, Region, Regions, Transmitter, UnknownTransmitter }
import random
import ../test/support/networks { network_of }
import ./model { Live }
import ./worlds { random_world }

// Returns the regions that went dark.
fn change(edit network: Network, id: Transmitter, reached: [Region]) -> List<Region> {
  network.set_coverage(id, Regions.of(reached)).list()
}

const flood = Regions.of([0, 1, 2])

// For the flood, the plan is transmitters 0 and 2.
fn valley() -> Network { network_of([[0, 1, 5], [1, 6], [2]], [(5, 10), (6, 900)]) }

test "a plan goes by a transmitter's new regions, until they're changed back" {
  var network = valley()
  first = network.choose(flood)
  expect first.transmitters == [0, 2] and first.outside.list() == [5] and first.outside_people == 10

  expect change(edit network, 0, [0, 5]) == []
  louder = network.choose(flood)
  expect louder.transmitters == [0, 1, 2] and louder.outside.list() == [5, 6]
  expect louder.outside_people == 910

  expect change(edit network, 0, [0, 1, 5]) == []
  expect network.choose(flood) == first
}

test "a comparison and an update make up for a target that a listed transmitter has lost" {
  var network = valley()
  expect change(edit network, 0, [0, 5]) == []

  comparison = network.compare(flood, [0, 2])
  expect comparison.verdict == :misses_targets and comparison.missed.list() == [1]
  expect comparison.to_add == [1] and comparison.to_drop.is_empty()

  update = network.update(flood, [0, 2])
  expect update.switch_on == [1] and update.switch_off.is_empty()
  expect update.newly_woken.list() == [6] and update.newly_woken_people == 900
}

test "a region that loses its last transmitter goes dark, and no repair would bring it back" {
  var network = valley()
  expect change(edit network, 2, []) == [2]
  first = network.choose(flood)
  expect first.transmitters == [0] and first.unreachable.list() == [2] and first.cut_off.is_empty()

  expect change(edit network, 0, [1, 7]) == [0, 5]
  next = network.choose(flood)
  expect next.transmitters == [0] and next.outside.list() == [7]
  expect next.outside_people == 0 and next.uncounted.list() == [7]
  expect next.unreachable.list() == [0, 2] and next.cut_off.is_empty()
}

test "a change can make two transmitters alike, and tell them apart again" {
  var network = network_of([[0, 5], [0, 127]], [(5, 900), (127, 10)])
  targets = Regions.of([0])
  expect network.choose(targets).transmitters == [1]

  expect change(edit network, 0, [0, 127]) == [5]
  expect network.choose(targets).transmitters == [0]
  update = network.update(targets, [1])
  expect update.switch_on.is_empty() and update.switch_off.is_empty()

  expect change(edit network, 1, [0]) == []
  plan = network.choose(targets)
  expect plan.transmitters == [1] and plan.outside.is_empty()
}

test "a listed transmitter's old regions have only heard if the caller says so" {
  var network = network_of([[0, 1, 5], [1, 5], [1, 6]], [(5, 400), (6, 30)])
  targets = Regions.of([0, 1])
  expect change(edit network, 0, [0]) == []

  forgetful = network.update(targets, [0])
  expect forgetful.switch_on == [2] and forgetful.heard_so_far.list() == [0, 1, 6]
  expect forgetful.newly_woken.list() == [6] and forgetful.newly_woken_people == 30

  reminded = network.update(targets, [0], Regions.of([0, 1, 5]))
  expect reminded.switch_on == [1] and reminded.newly_woken.is_empty()
}

test "a listed transmitter's new regions have already heard, even if it's out of service" {
  var network = network_of([[0], [1, 5], [1, 6]], [(5, 400), (6, 30)])
  network.set_in_service(0, each(true, false))
  expect change(edit network, 0, [0, 5]) == []

  update = network.update(Regions.of([0, 1]), [0])
  expect update.switch_on == [1] and update.newly_woken.is_empty()
  expect update.heard_so_far.list() == [0, 1, 5]
}

test "a listed transmitter that's changed to reach nothing is replaced" {
  var network = network_of([[0, 5], [0, 6]], [(5, 10), (6, 900)])
  expect change(edit network, 0, []) == [5]

  update = network.update(Regions.only(0), [0])
  expect update.switch_on == [1] and update.switch_off == [0]
  expect update.newly_woken.list() == [6] and update.newly_woken_people == 900
  expect update.heard_so_far.list() == [0, 6]
}

test "a city that a transmitter on the air gains is outside, but isn't newly woken" {
  var network = network_of([[0], [0, 6]], [(5, 900_000), (6, 10)])
  expect change(edit network, 0, [0, 5]) == []

  update = network.update(Regions.only(0), [0], heard_earlier: Regions.only(0))
  expect update.switch_on.is_empty() and update.switch_off.is_empty()
  expect update.newly_woken.is_empty()
  expect update.plan.outside.list() == [5] and update.plan.outside_people == 900_000
}

fn expect_untouched(take network: Network) {
  expect network == valley() and network.choose(flood).transmitters == [0, 2]
  expect network.add_transmitter(Regions {}) == 3
}

test "a transmitter that was changed while it was out can be left off the list, to spare a city" {
  var network = network_of([[0], [0, 6], [0, 5]], [(5, 900_000), (6, 10)])
  heard = network.full_coverage[0]
  network.set_in_service(0, false)
  _ = network.set_coverage(0, Regions.of([0, 5]))
  update = network.update(Regions.only(0), [], heard_earlier: heard)
  expect update.switch_on == [1] and update.switch_off.is_empty()
  expect update.newly_woken.list() == [6]
}

test "changing a transmitter that doesn't exist is refused, and changes nothing" {
  var network = valley()
  number = each(3, -1, Int.min_value(), Int.max_value())
  expect change(edit network, number, [0, 1, 2]) fails UnknownTransmitter { number }
  expect_untouched(network)
}

test "giving a transmitter the regions that it already has changes nothing" {
  var network = valley()
  expect change(edit network, 2, [2]) == []
  expect_untouched(network)
}

test "a transmitter that's changed while it's out of service stays out, and nothing goes dark" {
  var network = valley()
  network.set_in_service(2, false)
  expect change(edit network, 2, [3]) == []

  targets = Regions.of([2, 3])
  waiting = network.choose(targets)
  expect waiting.transmitters.is_empty() and waiting.unreachable == targets
  expect waiting.cut_off.list() == [3]

  network.set_in_service(2, true)
  repaired = network.choose(targets)
  expect repaired.transmitters == [2] and repaired.unreachable.list() == [2]
}

test "a region goes dark if its only other transmitter is out of service" {
  var network = valley()
  network.set_in_service(1, false)
  expect change(edit network, 0, [0, 5]) == [1]
  expect network.choose(flood).cut_off.list() == [1]
}

// The model's network is built afresh each time, so it can't know what anything used to reach.
test "after changes and outages, the answers are those of a rebuilt network" (seed: u32) {
  var rng = random.new(seed)
  var world = random_world(seed, targets: 5, others: 6, transmitters: 7)
  var network = world.network(), live = Live { airing: [], earlier: [] }
  targets = Regions.of(world.targets)
  map = Set.of(world.coverage.flat_map(reached => reached) + [0, 63, 64, 127]).keys()
  for _ in 0..8 {
    (marked, is_working) = (rng.below(7), rng.below(2) == 0)
    network.set_in_service(marked, is_working)
    world.failed = world.failed.filter(id => id != marked)
    if not is_working { world.failed.push(marked) }

    // The new regions are none, some transmitter's, or any at all.
    changed = rng.below(7)
    reached: List<Region> = match rng.below(4) {
      0 => []
      1 => world.coverage[rng.below(7)]
      else => map.filter(_ => rng.below(4) == 0)
    }

    dark = network.set_coverage(changed, Regions.of(reached))
    expect dark.list() == world.change(changed, reached)

    rebuilt = world.network()
    expect network == rebuilt
    expect network.compare(targets, live.airing) == rebuilt.compare(targets, live.airing)
    world.expect_sound(network.choose(targets))

    update = network.update(targets, live.airing, Regions.of(live.earlier))
    expect update == rebuilt.update(targets, live.airing, Regions.of(live.earlier))
    world.expect_sound_update(live, update)
    live = Live { airing: update.plan.transmitters, earlier: update.heard_so_far.list() }
  }
}
