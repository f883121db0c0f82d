// Plans easy areas beside hard ones that share no outside region with them.
import coverage { Network, Population, Region, Regions }
import random
import ../test/support/networks { add_chain, add_tangle, add_web, span, valleys }
import ./model { Cost, World }
import ./worlds { random_area }

// The chain has transmitters 0 to 95, and regions 0 to 96.
fn beside_a_chain(
  coverage: [List<Region>],
  populations: [(Region, Population)],
) -> (Network, Regions) {
  var network = Network.new()
  chain = add_chain(edit network, 24)
  for region in 24..=96 { network.set_population(region, 100) }
  for reached in coverage { _ = network.add_transmitter(Regions.of(reached)) }
  for (region, people) in populations { network.set_population(region, people) }
  (network, chain)
}

test "a hard chain doesn't spoil the plan or the update for a target beside it" {
  set_time_limit(120s)
  (network, chain) = beside_a_chain(
    [[110, 123, 124], [110, 120, 121], [110, 122], [110, 121, 124]],
    [(120, 80_000), (121, 60_000), (122, 60_000), (123, 60_000), (124, 60_000)],
  )
  targets = chain.union(Regions.only(110))
  expect network.choose(targets).transmitters.filter(id => id >= 96) == [98]
  expect network.update(targets, [], Regions.only(127)).switch_on.filter(id => id >= 96) == [98]
}

test "a hard chain doesn't spoil the plan for two targets that share a region" {
  set_time_limit(120s)
  (network, chain) = beside_a_chain(
    [[110, 122, 125], [111, 124], [110, 125], [110, 121, 123], [111, 122]],
    [(121, 60_000), (122, 40_000), (123, 60_000), (124, 80_000), (125, 80_000)],
  )
  plan = network.choose(chain.union(Regions.of([110, 111])))
  expect plan.outside.list().filter(region => region > 111) == [122, 125]
}

test "two chains that each take about 10,000 steps aren't cut short together" {
  set_time_limit(120s)
  var network = Network.new()
  west = add_chain(edit network, 14)
  east = add_chain(edit network, 14, first: 64)
  plan = network.choose(west.union(east))
  expect plan.outside.count() == 42 and not plan.was_cut_short
}

// It has 41 outside regions, all below 64, and the default limit can't finish it.
fn add_hard_web(edit network: Network) -> Regions {
  add_web(edit network, 0, targets: 20, others: 41, transmitters: 300, reach: 4)
}

fn count_above_63(woken: Regions) -> Int { woken.intersection(span(64, 64)).count() }

// This one has more outside regions than the hard one, so its first turn is all that it gets.
test "an area that takes 985 steps is finished in its first turn" {
  set_time_limit(120s)
  var network = Network.new()
  hard = add_hard_web(edit network)
  easy = add_web(edit network, 64, targets: 8, others: 43, transmitters: 100, reach: 3)
  expect network.choose(easy, max_steps: 984).was_cut_short
  alone = network.choose(easy, max_steps: 985)
  expect not alone.was_cut_short and alone.outside.count() == 9

  plan = network.choose(hard.union(easy))
  expect plan.was_cut_short and count_above_63(plan.outside) == 9
  expect count_above_63(network.update(hard.union(easy), [], Regions.only(127)).newly_woken) == 9
}

test "an area that takes 1,644 steps is finished ahead of a hard one with more outside regions" {
  set_time_limit(120s)
  var network = Network.new()
  hard = add_hard_web(edit network)
  smaller = add_web(edit network, 64, targets: 10, others: 39, transmitters: 180, reach: 4)
  expect network.choose(smaller, max_steps: 1_643).was_cut_short
  alone = network.choose(smaller, max_steps: 1_644)
  expect not alone.was_cut_short and alone.outside.count() == 10

  plan = network.choose(hard.union(smaller))
  expect plan.was_cut_short and count_above_63(plan.outside) == 10
}

data Area { targets: Regions, regions: Regions }

// Fills the regions from `first` to `end` with areas, which take from one step to about a thousand.
fn add_easy_areas(edit network: Network, edit rng: random.Rng, first: Int, end: Int) -> List<Area> {
  var areas = List<Area>(), next = first
  while end - next >= 5 {
    size = 5 + rng.below(end - next - 4)
    targets = if rng.below(3) == 0 {
      add_chain(edit network, min((size - 1) / 4, 9), next)
    } else {
      count = 1 + rng.below(size / 3)
      add_tangle(edit network, edit rng, next, count, size - count, 5 * count, reach: 3)
    }

    areas.push(Area { targets, regions: span(next, size) })
    next += size
  }

  for region in first..end { network.set_population(region, 1_000 + rng.below(200)) }
  areas
}

// The hard area comes before the easy ones or after them, and is larger than each of them or not.
test "an area that takes at most 1,000 steps alone gets its best plan beside a hard one" {
  set_time_limit(120s)
  (seed, is_first, is_large) = (each(0..3), each(false, true), each(false, true))
  var rng = random.new(seed), network = Network.new()
  hard_size = if is_large { 81 } else { 64 }
  (hard_first, easy_first) = if is_first { (0, hard_size) } else { (128 - hard_size, 0) }
  var targets = if is_large {
    add_chain(edit network, 20, hard_first)
  } else {
    add_tangle(edit network, edit rng, hard_first, 24, 40, 480, reach: 6)
  }

  areas = add_easy_areas(edit network, edit rng, easy_first, easy_first + 128 - hard_size)
  for area in areas { targets = targets.union(area.targets) }
  heard = Regions.of(List.filled_by(4, _ => Region(easy_first + rng.below(128 - hard_size))))

  plan = network.choose(targets)
  update = network.update(targets, [], heard)
  expect plan.was_cut_short and update.plan.was_cut_short
  for area in areas {
    best = network.choose(area.targets, max_steps: 1_000)
    expect not best.was_cut_short
    expect cost(network, plan.outside.intersection(area.regions)) == cost(network, best.outside)

    best_update = network.update(area.targets, [], heard, max_steps: 1_000)
    expect not best_update.plan.was_cut_short
    expect cost(network, update.newly_woken.intersection(area.regions))
      == cost(network, best_update.newly_woken)
  }
}

// People come first, and regions break a tie.
fn cost(network: Network, woken: Regions) -> (Int, Int) {
  (woken.list().sum(region => network.populations[region]), woken.count())
}

test "a target that 300 transmitters reach gets the quietest" {
  set_time_limit(120s)
  var network = Network.new()
  for region in 0..128 {
    network.set_population(region, 9_000 + 37 * region * region % 2_000)
  }

  for id in 0..300 {
    spill = List.filled_by(32, at => Region(1 + (id + at * (1 + id % 100)) % 127))
    _ = network.add_transmitter(Regions.of(spill).union(Regions.only(0)))
  }

  plan = network.choose(Regions.only(0))
  expect plan.transmitters == [291] and plan.outside_people == 311_171 and not plan.was_cut_short
}

// It takes no steps to pick that one, so neither the limit nor a hard area has any bearing on it.
test "a target that's an area by itself gets its quietest transmitter" (seed: u32) {
  var rng = random.new(seed), network = Network.new()
  (count, reach) = (1 + rng.below(300), 1 + rng.below(32))
  target = add_tangle(edit network, edit rng, 0, targets: 1, others: 63, count, reach)
  for region in 0..64 { network.set_population(region, 9_000 + rng.below(2_000)) }
  quietest = network.coverage.map(reached => cost(network, reached.difference(target))).min()
  alone = network.choose(target, max_steps: 1)
  expect cost(network, alone.outside) == quietest and not alone.was_cut_short

  heard = Regions.of(List.filled_by(rng.below(64), _ => Region(rng.below(64))))
  fewest_new = network.coverage
    .map(reached => cost(network, reached.difference(target).difference(heard)))
    .min()
  targets = target.union(add_chain(edit network, 14, first: 64))
  max_steps = rng.below(20)
  plan = network.choose(targets, max_steps)
  expect cost(network, plan.outside.intersection(span(0, 64))) == quietest

  update = network.update(targets, [], heard, max_steps)
  newly_woken = update.newly_woken.intersection(span(0, 64))
  expect cost(network, newly_woken) == fewest_new

  quietest_of_those = network.coverage
    .filter(reached => reached.difference(heard) == newly_woken.union(target).difference(heard))
    .map(reached => cost(network, reached.difference(target)))
    .min()
  expect cost(network, update.plan.outside.intersection(span(0, 64))) == quietest_of_those
}

test "32 valleys that have nothing to do with each other are planned within the usual limit" {
  (network, targets) = valleys(32)
  plan = network.choose(targets, max_steps: 100_000)
  expect not plan.was_cut_short and plan.outside_people == 32 * (21_000 + 22_000)
}

test "a city that has already heard doesn't tie 31 valleys together" {
  city = Regions.only(127)
  (network, targets) = valleys(31, beyond: city)
  update = network.update(targets, [], heard_earlier: city)
  expect not update.plan.was_cut_short and update.newly_woken_people == 31 * (21_000 + 22_000)
}

// The model can search one area at a time, so this knows the answer for a whole map. If there's a
// city, then every area has a transmitter that wakes it, and they only come apart once it's
// decided.
test "areas that are apart are planned within the usual limit" (seed: u32, has_city: Bool) {
  city = 127
  var rng = random.new(seed)
  var world = World { coverage: [], targets: [], populations: Map() }
  world.populations[city] = rng.below(800)
  var sparing_city: Cost = (0, 0), waking_city = world.cost([city])
  for first in 0..126 by 7 {
    var area = random_area(first, edit rng)
    world.coverage.extend(area.coverage)
    world.targets.extend(area.targets)
    for region, people in area.populations { world.populations[region] = people }
    sparing_city = plus(sparing_city, area.least_cost())

    if has_city {
      world.coverage.push([first, city])
      area.coverage.push([first])
    }

    waking_city = plus(waking_city, area.least_cost())
  }

  plan = world.choose(max_steps: 100_000)
  world.expect_sound(plan)
  expect not plan.was_cut_short
  expect world.cost(plan.outside.list()) == min(sparing_city, waking_city)
}

fn plus(cost: Cost, more: Cost) -> Cost { (cost.0 + more.0, cost.1 + more.1) }
