// Stops the search at its limit on steps.
import coverage { Network, Regions }
import ../test/support/networks { chain, network_of }
import ./model { World }
import ./worlds { random_live, random_world }

test "even with no steps, a city isn't woken if its transmitter can just be swapped" {
  var network = network_of([[0, 1], [0]])
  network.set_population(1, 8_000_000)
  expect network.choose(Regions.of([0]), max_steps: 0).transmitters == [1]
}

test "one more step doesn't make the plan worse" {
  var network = network_of([[0, 3, 7], [1, 5], [2, 5], [0, 4, 6]])
  for (region, people) in [(3, 7_000), (4, 2_000), (5, 4_000), (6, 7_000), (7, 7_000)] {
    network.set_population(region, people)
  }

  expect network.choose(Regions.of([0, 1, 2]), max_steps: each(3, 4)).outside_people == 13_000
}

test "a chain of 20 is cut short, unless the caller asks for no limit" {
  set_time_limit(120s)
  (network, targets) = chain(20)
  expect network.choose(targets).was_cut_short

  best = network.choose(targets, max_steps: none)
  expect not best.was_cut_short and best.outside.count() == 30

  // A higher limit isn't lowered to the default, and `compare` can do without a limit too.
  expect network.choose(targets, max_steps: 100_000_000) == best
  expect network.compare(targets, [0], max_steps: none).plan == best
}

test "a chain of 30 gets a plan, though the caller gave no limit" {
  set_time_limit(120s)
  (network, targets) = chain(30)
  plan = network.choose(targets)
  expect plan == network.choose(targets, max_steps: 100_000)
  expect targets.list().all(target => plan.transmitters.any(id => network.coverage[id].has(target)))
  expect plan.unreachable.is_empty() and plan.outside.count() == 45 and plan.was_cut_short

  comparison = network.compare(targets, [0])
  expect comparison.plan == plan and comparison.verdict == :misses_targets
}

test "a chain of 30 is cut short in the first update, and left alone in the second" {
  set_time_limit(120s)
  (network, targets) = chain(30)
  first = network.update(targets, [])
  expect first.plan == network.choose(targets) and first.plan.was_cut_short
  expect first.switch_on == first.plan.transmitters
  expect first.newly_woken == first.plan.outside and first.newly_woken.count() == 45

  second = network.update(targets, first.plan.transmitters)
  expect second.switch_on.is_empty() and second.switch_off.is_empty()
  expect not second.plan.was_cut_short
}

test "with a limit, a plan is sound, and is the best unless it says otherwise" (seed: u32) {
  world = random_world(seed, targets: 14, others: 11, transmitters: 60)
  least = world.least_cost_by_regions()
  for max_steps in [0, 1, 2, 3, 5, 8, 13, 1 << 12] {
    plan = world.choose(max_steps)
    world.expect_sound(plan)
    expect plan.was_cut_short or world.cost(plan.outside.list()) == least

    // A whole search of 11 regions has fewer than 2^12 steps.
    if max_steps == 1 << 12 { expect not plan.was_cut_short }
  }
}

test "a higher limit never gives a worse plan" (seed: u32) {
  world = random_world(seed, targets: 14, others: 20, transmitters: 40)
  network = world.network()
  costs = List.filled_by(30, max_steps => {
    world.cost(network.choose(Regions.of(world.targets), max_steps).outside.list())
  })

  expect costs.reversed().is_sorted()
}

test "a limit ends the search of a network that's too tangled to finish" {
  // Uneven populations would make it easy.
  drawn = random_world(1, targets: 64, others: 64, transmitters: 1_000)
  world = World { ..drawn, populations: Map() }
  plan = world.choose(max_steps: 100)
  expect plan.was_cut_short
  world.expect_sound(plan)
}

test "an update is sound at any limit, and the best unless it says otherwise" (seed: u32) {
  var world = random_world(seed, targets: 14, others: 11, transmitters: 60)
  live = random_live(seed, edit world, listed: 4)
  least = world.what_waits(live).least_cost_by_regions()
  for max_steps in [0, 1, 2, 3, 5, 1 << 12] {
    update = world.update(live, max_steps)
    world.expect_sound_update(live, update)
    expect update.plan.was_cut_short or world.cost(update.newly_woken.list()) == least
    if max_steps == 1 << 12 { expect not update.plan.was_cut_short }
  }
}

test "a higher limit never gives a worse update" (seed: u32) {
  var world = random_world(seed, targets: 14, others: 24, transmitters: 50)
  live = random_live(seed, edit world, listed: 2)
  costs = List.filled_by(30, max_steps => {
    world.cost(world.update(live, max_steps).newly_woken.list())
  })

  expect costs.reversed().is_sorted()
}
