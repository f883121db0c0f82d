// Stops the search at its limit on steps. This file isn't in tests/, because it counts steps with
// the private search that search.tests runs by hand.
import random
import u128
import ./coverage { Network, Region, Regions }
import ./search { best_by_hand, steps_to_finish }
import ./test/support/networks { add_tangle, chain, network_of, span }
import ./tests/model { World }
import ./tests/worlds { random_live, random_world }

test "even with no steps, a city isn't woken if its transmitter can just be swapped" {
  var network = network_of([[0, 1], [0]])
  network.set_population(1, 8_000_000)
  expect network.choose(Regions.of([0]), max_steps: 0).transmitters == [1]
}

test "a limit of 0 marks a plan as cut short, even if there's nothing to search" {
  network = network_of([[0, 1], [0, 2]], [(1, 50), (2, 7)])
  max_steps = each(0, 1)
  plan = network.choose(Regions.only(0), max_steps)
  expect plan.transmitters == [1] and plan.outside_people == 7
  expect plan.was_cut_short == (max_steps == 0)

  update = network.update(Regions.only(0), [0], max_steps: max_steps)
  expect update.switch_on.is_empty() and update.switch_off.is_empty()
  expect update.plan.was_cut_short == (max_steps == 0)
}

test "an update is cut short if the limit only stops the choice of who hears again" {
  (network, targets) = chain(10)
  heard = span(10, 31)
  stopped = network.update(targets, [], heard, max_steps: 100)
  expect stopped.newly_woken.is_empty() and stopped.plan.was_cut_short

  finished = network.update(targets, [], heard)
  expect finished.newly_woken.is_empty() and not finished.plan.was_cut_short
  expect finished.plan.outside.count() == 15
}

test "one more step doesn't make the plan worse" {
  var network = network_of([[0, 3, 7], [1, 5], [2, 5], [0, 4, 6]])
  for (region, people) in [(3, 7_000), (4, 2_000), (5, 4_000), (6, 7_000), (7, 7_000)] {
    network.set_population(region, people)
  }

  expect network.choose(Regions.of([0, 1, 2]), max_steps: each(3, 4)).outside_people == 13_000
}

test "a chain of 20 is cut short, unless the caller asks for no limit" {
  set_time_limit(120s)
  (network, targets) = chain(20)
  expect network.choose(targets).was_cut_short

  best = network.choose(targets, max_steps: none)
  expect not best.was_cut_short and best.outside.count() == 30

  // A higher limit isn't lowered to the default, and `compare` can do without a limit too.
  expect network.choose(targets, max_steps: 100_000_000) == best
  expect network.compare(targets, [0], max_steps: none).plan == best
}

test "a chain of 30 gets a plan, though the caller gave no limit" {
  set_time_limit(120s)
  (network, targets) = chain(30)
  plan = network.choose(targets)
  expect plan == network.choose(targets, max_steps: 100_000)
  expect targets.list().all(target => plan.transmitters.any(id => network.coverage[id].has(target)))
  expect plan.unreachable.is_empty() and plan.outside.count() == 45 and plan.was_cut_short

  comparison = network.compare(targets, [0])
  expect comparison.plan == plan and comparison.verdict == :misses_targets
}

test "a chain of 30 is cut short in the first update, and left alone in the second" {
  set_time_limit(120s)
  (network, targets) = chain(30)
  first = network.update(targets, [])
  expect first.plan == network.choose(targets) and first.plan.was_cut_short
  expect first.switch_on == first.plan.transmitters
  expect first.newly_woken == first.plan.outside and first.newly_woken.count() == 45

  second = network.update(targets, first.plan.transmitters)
  expect second.switch_on.is_empty() and second.switch_off.is_empty()
  expect not second.plan.was_cut_short
}

test "with a limit, a plan is sound, and is the best unless it says otherwise" (seed: u32) {
  world = random_world(seed, targets: 14, others: 11, transmitters: 60)
  least = world.least_cost_by_regions()
  for max_steps in [0, 1, 2, 3, 5, 8, 13, 1 << 12] {
    plan = world.choose(max_steps)
    world.expect_sound(plan)
    expect plan.was_cut_short or world.cost(plan.outside.list()) == least

    // A whole search of 11 regions has fewer than 2^12 steps.
    if max_steps == 1 << 12 { expect not plan.was_cut_short }
  }
}

test "a higher limit never gives a worse plan" (seed: u32) {
  world = random_world(seed, targets: 14, others: 20, transmitters: 40)
  network = world.network()
  costs = List.filled_by(30, max_steps => {
    world.cost(network.choose(Regions.of(world.targets), max_steps).outside.list())
  })

  expect costs.reversed().is_sorted()
}

test "a limit ends the search of a network that's too tangled to finish" {
  // Uneven populations would make it easy.
  drawn = random_world(1, targets: 64, others: 64, transmitters: 1_000)
  world = World { ..drawn, populations: Map() }
  plan = world.choose(max_steps: 100)
  expect plan.was_cut_short
  world.expect_sound(plan)
}

test "an update is sound at any limit, and the best unless it says otherwise" (seed: u32) {
  var world = random_world(seed, targets: 14, others: 11, transmitters: 60)
  live = random_live(seed, edit world, listed: 4)
  least = world.what_waits(live).least_cost_by_regions()
  for max_steps in [0, 1, 2, 3, 5, 1 << 12] {
    update = world.update(live, max_steps)
    world.expect_sound_update(live, update)
    expect update.plan.was_cut_short or world.cost(update.newly_woken.list()) == least
    if max_steps == 1 << 12 { expect not update.plan.was_cut_short }
  }
}

test "a higher limit never gives a worse update" (seed: u32) {
  var world = random_world(seed, targets: 14, others: 24, transmitters: 50)
  live = random_live(seed, edit world, listed: 2)
  costs = List.filled_by(30, max_steps => {
    world.cost(world.update(live, max_steps).newly_woken.list())
  })

  expect costs.reversed().is_sorted()
}

// The limits fall in each area's first turn, between the turns, and in the turns that start again.
test "a higher limit never gives a worse plan, where hard areas take turns" {
  set_time_limit(120s)
  var rng = random.new(each(0..4)), network = Network.new()
  west = add_tangle(edit network, edit rng, 0, targets: 24, others: 38, 300, reach: 5)
  east = add_tangle(edit network, edit rng, 62, targets: 24, others: 42, 300, reach: 5)
  limits = [0, 1, 500, 999, 1_000, 1_001, 1_500, 2_000, 2_001, 2_500, 3_001, 5_000]
  plans = limits.map(max_steps => network.choose(west.union(east), max_steps))
  expect plans.all(plan => plan.was_cut_short)
  expect plans.map(plan => plan.outside.count()).reversed().is_sorted()
}

// Each ring has three targets, and each of those can be reached by waking either of two of the
// ring's three outside regions. The bound is 1 for each ring and the answer is 2, so one step can't
// settle it. Transmitter 0 reaches everything, and is never the one to pick.
fn rings(count: Int) -> (Network, Regions) {
  var network = Network.new(), targets = Regions {}
  _ = network.add_transmitter(Regions { mask: u128.max_value })
  for target in 0..3 * count {
    targets = targets.union(Regions.only(target))
    neighbor = target - target % 3 + (target + 1) % 3
    _ = network.add_transmitter(Regions.of([target, 64 + target]))
    _ = network.add_transmitter(Regions.of([target, 64 + neighbor]))
  }

  (network, targets)
}

// Each target can also be reached by waking a region of each of the next two rings, so the search
// can't take the rings one at a time.
fn linked_rings(count: Int) -> (Network, Regions) {
  (separate, targets) = rings(count)
  var network = separate
  for target in targets.list() {
    next_two = [3, 6].map(ahead => Region(64 + (target + ahead) % (3 * count)))
    _ = network.add_transmitter(Regions.of(next_two).union(Regions.only(target)))
  }

  (network, targets)
}

// The first step finds an answer of two regions, and rules out the third. That makes both of them
// unavoidable, and the second step sees that there's nothing lighter.
test "one ring takes two steps" {
  (network, targets) = rings(1)
  max_steps = each(0..6)
  expect network.choose(targets, max_steps).was_cut_short == (max_steps < 2)
  expect network.compare(targets, [0], max_steps).plan.was_cut_short == (max_steps < 2)
}

test "a search is cut short if it needs just one step more than the limit" {
  count = each(1..=14)
  (network, targets) = if each(false, true) { linked_rings(count) } else { rings(count) }
  needed = steps_to_finish(network, targets)
  for max_steps in [1, needed / 2, needed - 1, needed, needed + 1] {
    plan = network.choose(targets, max_steps)
    expect plan.was_cut_short == (max_steps < needed)
    expect network.compare(targets, [0], max_steps).plan == plan
    if max_steps >= needed { expect plan == network.choose(targets, max_steps: none) }
  }
}

test "the largest of those searches takes over a thousand steps" {
  (network, targets) = linked_rings(14)
  expect steps_to_finish(network, targets) > 1_000
}

test "a plan that's cut short keeps what its first step found" {
  (ringed, ring_targets) = rings(5)

  // Before any step, this target gets the transmitter that wakes three regions.
  var network = ringed
  _ = network.add_transmitter(Regions.of([20, 100]))
  _ = network.add_transmitter(Regions.of([20, 101, 102, 103]))
  targets = ring_targets.union(Regions.only(20))

  // Every transmitter wakes region 127, which makes it all one area.
  for id, reached in copy network.coverage {
    _ = network.set_coverage(id, reached.union(Regions.only(127)))
  }

  expect network.choose(targets, max_steps: 0).outside.count() == 1 + 10 + 3

  plan = network.choose(targets, max_steps: each(1, 2, 10))
  expect plan.was_cut_short and plan.outside.count() == 1 + 10 + 1
}

test "a plan that's cut short wakes the best set that any of its steps found" (seed: u32) {
  var rng = random.new(seed), network = Network.new()
  for id in 0..60 {
    reached = Regions.of([id % 15, 58 + rng.below(14), 58 + rng.below(14)])
    _ = network.add_transmitter(reached)
  }

  targets = span(0, 15)
  var fewest = 128
  for max_steps in 0..=steps_to_finish(network, targets) {
    best = best_by_hand(network, targets, max_steps)
    expect best.count() <= fewest
    fewest = best.count()
    expect network.choose(targets, max_steps).outside == best
  }
}
