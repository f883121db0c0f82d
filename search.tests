// Tests the limit on steps, by setting `choose` and `compare` beside a search that's run by hand.
import random
import ./coverage { Network }
import ./test/support/networks { span }

// Each ring has three targets, and each of those can be reached by waking either of two of the
// ring's three outside regions. The bound is 1 for each ring and the answer is 2, so one step can't
// settle it. Transmitter 0 reaches everything, and is never the one to pick.
fn rings(count: Int) -> (Network, Regions) {
  var network = Network.new(), targets = Regions {}
  _ = network.add_transmitter(Regions { mask: u128.max_value })
  for target in 0..3 * count {
    targets = targets.union(Regions.only(target))
    neighbor = target - target % 3 + (target + 1) % 3
    _ = network.add_transmitter(Regions.of([target, 64 + target]))
    _ = network.add_transmitter(Regions.of([target, 64 + neighbor]))
  }

  (network, targets)
}

// Each target can also be reached by waking a region of each of the next two rings, so the search
// can't take the rings one at a time.
fn linked_rings(count: Int) -> (Network, Regions) {
  (separate, targets) = rings(count)
  var network = separate
  for target in targets.list() {
    next_two = [3, 6].map(ahead => Region(64 + (target + ahead) % (3 * count)))
    _ = network.add_transmitter(Regions.of(next_two).union(Regions.only(target)))
  }

  (network, targets)
}

// Searches one area of a network that has no populations.
fn search_by_hand(needs: [Need], area: Regions, max_steps: Size) -> Search {
  group = needs.filter(need => area.has_any(need.regions()))
  var search = Search.new(group, area, start: area, [1; max_regions], max_steps)
  search.explore(group, Regions {}, levels_left: max_regions)
  search
}

fn steps_to_finish(network: Network, targets: Regions) -> Size {
  plenty = 1_000_000
  needs = needs_of(network.coverage, targets, free: targets)
  areas_of(needs).sum(area => {
    plenty - (search_by_hand(needs, area, plenty).steps_left else panic("it has a limit"))
  })
}

// The first step finds an answer of two regions, and rules out the third. That makes both of them
// unavoidable, and the second step sees that there's nothing lighter.
test "one ring takes two steps" {
  (network, targets) = rings(1)
  max_steps = each(0..6)
  expect network.choose(targets, max_steps).was_cut_short == (max_steps < 2)
  expect network.compare(targets, [0], max_steps).plan.was_cut_short == (max_steps < 2)
}

test "a search is cut short if it needs just one step more than the limit" {
  count = each(1..=14)
  (network, targets) = if each(false, true) { linked_rings(count) } else { rings(count) }
  needed = steps_to_finish(network, targets)
  for max_steps in [1, needed / 2, needed - 1, needed, needed + 1] {
    plan = network.choose(targets, max_steps)
    expect plan.was_cut_short == (max_steps < needed)
    expect network.compare(targets, [0], max_steps).plan == plan
    if max_steps >= needed { expect plan == network.choose(targets, max_steps: none) }
  }
}

test "the largest of those searches takes over a thousand steps" {
  (network, targets) = linked_rings(14)
  expect steps_to_finish(network, targets) > 1_000
}

test "a plan that's cut short keeps what its first step found" {
  (ringed, ring_targets) = rings(5)

  // Before any step, this target gets the transmitter that wakes three regions.
  var network = ringed
  _ = network.add_transmitter(Regions.of([20, 100]))
  _ = network.add_transmitter(Regions.of([20, 101, 102, 103]))
  targets = ring_targets.union(Regions.only(20))

  // Every transmitter wakes region 127, which makes it all one area.
  for id, reached in copy network.coverage {
    _ = network.set_coverage(id, reached.union(Regions.only(127)))
  }

  expect network.choose(targets, max_steps: 0).outside.count() == 1 + 10 + 3

  plan = network.choose(targets, max_steps: each(1, 2, 10))
  expect plan.was_cut_short and plan.outside.count() == 1 + 10 + 1
}

test "a plan that's cut short wakes the best set that any of its steps found" (seed: u32) {
  var rng = random.new(seed), network = Network.new()
  for id in 0..60 {
    reached = Regions.of([id % 15, 58 + rng.below(14), 58 + rng.below(14)])
    _ = network.add_transmitter(reached)
  }

  targets = span(0, 15)
  needs = needs_of(network.coverage, targets, free: targets)
  var fewest = max_regions
  for max_steps in 0..=steps_to_finish(network, targets) {
    best = search_by_hand(needs, Regions { mask: u128.max_value }, max_steps).best
    expect best.count() <= fewest
    fewest = best.count()
    expect network.choose(targets, max_steps).outside == best
  }
}

test "a free region costs nothing, though it isn't a target" {
  coverage = [Regions.of([0, 7]), Regions.of([0, 8, 9, 10])]
  free = Regions.of([0, 8, 9, 10])
  found = lightest_spill(coverage, Regions.of([0]), free, [1; max_regions], max_steps: none)
  expect found.spill.is_empty()
}

test "with no steps, the heaviest of the allowed regions is spared" {
  coverage = [Regions.of([0, 1, 7]), Regions.of([0, 1, 8]), Regions.of([0, 1, 9])]
  targets = Regions.of([0, 1])
  (heavy, light) = each((7, 8), (8, 7))
  var weights: Weights = [1; max_regions]
  weights[heavy] = 2
  allowed = Regions.of([0, 1, 6, 7, 8])
  found = lightest_spill_within(coverage, targets, free: targets, allowed, weights, max_steps: 0)
  expect found.spill.list() == [light] and found.was_cut_short
}
