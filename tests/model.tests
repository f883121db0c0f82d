// Compares the package with a plain model, which is written from the spec and uses no masks.
import coverage { Network, Plan, Population, Region, Regions }
import random

data World {
  coverage: List<List<Region>>,
  targets: List<Region>,
  populations: Map<Region, Population>,
  // The transmitters that are out of service. A number that no transmitter has means nothing.
  failed: List<Int> = [],
}

fn World.network(self) -> Network {
  var network = Network.new()
  for reached in @coverage { _ = network.add_transmitter(Regions.of(reached)) }
  for region, people in @populations { network.set_population(region, people) }
  for id in 0..@coverage.size { network.set_in_service(id, not @failed.has(id)) }
  network
}

fn World.working(self, ids: [Int]) -> List<Int> { ids.filter(id => not @failed.has(id)) }

fn World.heard(self, ids: [Int]) -> Set<Region> {
  Set.of(@working(ids).flat_map(id => @coverage[id]))
}

fn World.outside(self, ids: [Int]) -> List<Region> {
  @heard(ids).keys().filter(region => not @targets.has(region)).sorted()
}

fn World.uncounted(self, ids: [Int]) -> List<Region> {
  @outside(ids).filter(region => not @populations.has(region))
}

fn World.unwarned(self, ids: [Int]) -> List<Region> {
  heard = @heard(ids)
  Set.of(@targets).keys().filter(target => not heard.has(target)).sorted()
}

fn World.unreachable(self) -> List<Region> { @unwarned(List.filled_by(@coverage.size, id => id)) }

fn World.cut_off(self) -> List<Region> {
  @unreachable().filter(target => @coverage.any(reached => reached.has(target)))
}

// People come first, and regions break a tie.
type Cost = (Int, Int)

fn World.cost(self, outside: [Region]) -> Cost {
  (outside.sum(region => @populations.get(region) else 0), outside.size)
}

// Returns the items whose positions are the bits of `pick`.
fn subset<T: Plain>(items: [T], pick: Int) -> List<T> {
  var picked = List<T>()
  for at, item in items {
    if ((pick >> at) & 1) == 1 { picked.push(item) }
  }

  picked
}

// Tries every list of transmitters.
fn World.least_cost(self) -> Cost {
  everyone = List.filled_by(@coverage.size, id => id)
  unreachable = @unreachable()
  var least = @cost(@outside(everyone))
  for pick in 0..(1 << everyone.size) {
    ids = subset(everyone, pick)
    if @unwarned(ids) == unreachable { least = min(least, @cost(@outside(ids))) }
  }

  least
}

// Tries every set of outside regions, and so can take many more transmitters than `least_cost`.
fn World.least_cost_by_regions(self) -> Cost {
  everyone = List.filled_by(@coverage.size, id => id)
  unreachable = @unreachable()
  others = @outside(everyone)
  spills = everyone.map(id => @outside([id]))
  var least = @cost(others)
  for pick in 0..(1 << others.size) {
    allowed = subset(others, pick)
    if @cost(allowed) >= least { continue }
    ids = everyone.filter(id => spills[id].all(region => allowed.has(region)))
    if @unwarned(ids) == unreachable { least = @cost(allowed) }
  }

  least
}

fn World.expect_sound(self, plan: Plan) {
  expect @unwarned(plan.transmitters) == @unreachable()
  expect plan.unreachable.list() == @unreachable()
  expect plan.cut_off.list() == @cut_off()
  expect @working(plan.transmitters) == plan.transmitters
  expect plan.outside.list() == @outside(plan.transmitters)
  expect plan.outside_people == @cost(plan.outside.list()).0
  expect plan.uncounted.list() == @uncounted(plan.transmitters)
  for at in 0..plan.transmitters.size {
    var fewer = copy plan.transmitters
    _ = fewer.remove(at)
    expect @unwarned(fewer) != @unreachable()
  }

  // No outside region can be spared without waking another.
  outside = plan.outside.list()
  within = List
    .filled_by(@coverage.size, id => id)
    .filter(id => @outside([id]).all(region => outside.has(region)))
  for spared in outside {
    expect @unwarned(within.filter(id => not @coverage[id].has(spared))) != @unreachable()
  }
}

// The regions are drawn from all 128, so that they fall in both halves of a mask.
fn random_world(seed: u32, targets: Int, others: Int, transmitters: Int) -> World {
  var rng = random.new(seed)
  var shuffled = List.filled_by(128, region => Region(region))
  rng.shuffle(edit shuffled)

  var coverage = List<List<Region>>()
  for _ in 0..transmitters {
    var reached = List<Region>()
    for _ in 0..1 + rng.below(2) { reached.push(shuffled[rng.below(targets)]) }
    for _ in 0..1 + rng.below(4) { reached.push(shuffled[targets + rng.below(others)]) }
    coverage.push(reached)
  }

  // Small populations make many ties, and some regions are left without one.
  most_people = [0, 3, 100, 1_000_000][rng.below(4)]
  var populations = Map<Region, Population>()
  for region in shuffled {
    if rng.below(8) > 0 { populations[region] = rng.below(most_people + 1) }
  }

  World { coverage, targets: copy shuffled[..targets], populations }
}

test "no list of transmitters does better, in any world" (drawn: World) {
  world = World { ..drawn, coverage: copy drawn.coverage.first_items(7) }
  plan = world.network().choose(Regions.of(world.targets), max_steps: none)
  world.expect_sound(plan)
  expect not plan.was_cut_short
  expect world.cost(plan.outside.list()) == world.least_cost()
}

test "no list of transmitters does better, where they overlap a lot" (seed: u32) {
  world = random_world(seed, targets: 4, others: 9, transmitters: 8)
  plan = world.network().choose(Regions.of(world.targets), max_steps: none)
  world.expect_sound(plan)
  expect not plan.was_cut_short
  expect world.cost(plan.outside.list()) == world.least_cost()
}

// These are large enough that the bound seldom settles them, and the search has to branch.
test "no set of outside regions does better, with many transmitters" (seed: u32) {
  world = random_world(seed, targets: 14, others: 11, transmitters: 60)
  plan = world.network().choose(Regions.of(world.targets), max_steps: none)
  world.expect_sound(plan)
  expect not plan.was_cut_short
  expect world.cost(plan.outside.list()) == world.least_cost_by_regions()
}

test "with a limit, a plan is sound, and is the best unless it says otherwise" (seed: u32) {
  world = random_world(seed, targets: 14, others: 11, transmitters: 60)
  least = world.least_cost_by_regions()
  for max_steps in [0, 1, 2, 3, 5, 8, 13, 1 << 12] {
    plan = world.network().choose(Regions.of(world.targets), max_steps)
    world.expect_sound(plan)
    expect plan.was_cut_short or world.cost(plan.outside.list()) == least

    // A whole search of 11 regions has fewer than 2^12 steps.
    if max_steps == 1 << 12 { expect not plan.was_cut_short }
  }
}

test "a higher limit never gives a worse plan" (seed: u32) {
  world = random_world(seed, targets: 14, others: 20, transmitters: 40)
  network = world.network()
  costs = List.filled_by(30, max_steps => {
    world.cost(network.choose(Regions.of(world.targets), max_steps).outside.list())
  })

  expect costs.reversed().is_sorted()
}

test "a limit ends the search of a network that's too tangled to finish" {
  // Uneven populations would make it easy.
  drawn = random_world(1, targets: 64, others: 64, transmitters: 1_000)
  world = World { ..drawn, populations: Map() }
  plan = world.network().choose(Regions.of(world.targets), max_steps: 100)
  expect plan.was_cut_short
  world.expect_sound(plan)
}

test "an outage gives the plan of a network that's rebuilt without it" (seed: u32, pick: u16) {
  drawn = random_world(seed, targets: 6, others: 9, transmitters: 16)
  everyone = List.filled_by(16, id => id)
  world = World { ..drawn, failed: subset(everyone, pick) }
  working = world.working(everyone)
  rebuilt = World { ..drawn, coverage: working.map(id => drawn.coverage[id]) }
  for max_steps in [0, 1, 1 << 12] {
    plan = world.network().choose(Regions.of(world.targets), max_steps)
    world.expect_sound(plan)

    renumbered = rebuilt.network().choose(Regions.of(world.targets), max_steps)
    transmitters = renumbered.transmitters.map(id => working[id])
    expect plan == Plan { ..renumbered, transmitters, cut_off: plan.cut_off }
  }
}

test "a comparison agrees with the model" (seed: u32, pick: u8, outages: u8) {
  drawn = random_world(seed, targets: 3, others: 4, transmitters: 8)
  world = World { ..drawn, failed: subset(List.filled_by(8, id => id), each(0, Int(outages))) }
  proposed = subset(List.filled_by(8, id => id), pick)
  comparison = world.network().compare(Regions.of(world.targets), proposed.reversed() + proposed)
  expect comparison.plan == world.network().choose(Regions.of(world.targets))

  missed = world.unwarned(proposed).filter(target => not world.unreachable().has(target))
  cost = world.cost(world.outside(proposed))
  expect comparison.missed.list() == missed
  expect comparison.outside.list() == world.outside(proposed)
  expect comparison.outside_people == cost.0
  expect comparison.uncounted.list() == world.uncounted(proposed)
  expect comparison.out_of_service == proposed.filter(id => world.failed.has(id))

  if not missed.is_empty() {
    expect comparison.verdict == :misses_targets
  } else if cost == world.least_cost() {
    expect comparison.verdict == :wakes_as_many
  } else {
    expect comparison.verdict == :wakes_more
  }

  chosen = comparison.plan.transmitters
  expect comparison.to_add == chosen.filter(id => not proposed.has(id))
  expect comparison.to_drop == proposed.filter(id => not chosen.has(id))
}

// An area is a world of seven regions, of which the first two are targets.
fn random_area(first: Region, edit rng: random.Rng) -> World {
  var coverage = List<List<Region>>()
  for id in 0..6 {
    var towns = List.filled_by(5, town => Region(first + 2 + town))
    rng.shuffle(edit towns)
    coverage.push([Region(first + id % 2), towns[0], towns[1], towns[2]])
  }

  var populations = Map<Region, Population>()
  for region in first..first + 7 { populations[region] = 20 + rng.below(20) }
  World { coverage, targets: [first, first + 1], populations }
}

// The model can search one area at a time, so this knows the answer for a whole map. If there's a
// city, then every area has a transmitter that wakes it, and they only come apart once it's
// decided.
test "areas that are apart are planned within the usual limit" (seed: u32, has_city: Bool) {
  city = 127
  var rng = random.new(seed)
  var world = World { coverage: [], targets: [], populations: Map() }
  world.populations[city] = rng.below(800)
  var sparing_city: Cost = (0, 0), waking_city = world.cost([city])
  for first in 0..126 by 7 {
    var area = random_area(first, edit rng)
    world.coverage.extend(area.coverage)
    world.targets.extend(area.targets)
    for region, people in area.populations { world.populations[region] = people }
    sparing_city = plus(sparing_city, area.least_cost())

    if has_city {
      world.coverage.push([first, city])
      area.coverage.push([first])
    }

    waking_city = plus(waking_city, area.least_cost())
  }

  plan = world.network().choose(Regions.of(world.targets), max_steps: 100_000)
  world.expect_sound(plan)
  expect not plan.was_cut_short
  expect world.cost(plan.outside.list()) == min(sparing_city, waking_city)
}

fn plus(cost: Cost, more: Cost) -> Cost { (cost.0 + more.0, cost.1 + more.1) }

// No model can search 128 regions. But renumbering sends the search down other paths, so a wrong
// cut would be likely to show up as a different cost.
test "at full size, the cost doesn't depend on how things are numbered" (seed: u32) {
  world = random_world(seed, targets: 30, others: 98, transmitters: 90)
  mirrored = World {
    coverage: world.coverage.reversed().map(reached => reached.map(mirror)),
    targets: world.targets.map(mirror),
    populations: Map.of_pairs(world.populations.map((region, people) => (mirror(region), people))),
  }

  plan = world.network().choose(Regions.of(world.targets), max_steps: none)
  mirrored_plan = mirrored.network().choose(Regions.of(mirrored.targets), max_steps: none)
  world.expect_sound(plan)
  mirrored.expect_sound(mirrored_plan)
  expect world.cost(plan.outside.list()) == mirrored.cost(mirrored_plan.outside.list())
}

fn mirror(region: Region) -> Region { 127 - region }

test "a target's own population doesn't change the plan" (seed: u32, people: Population) {
  world = random_world(seed, targets: 14, others: 11, transmitters: 60)
  targets = Regions.of(world.targets)
  var crowded = world.network()
  for target in world.targets { crowded.set_population(target, people) }
  for max_steps in [0, 1, 1 << 12] {
    expect crowded.choose(targets, max_steps) == world.network().choose(targets, max_steps)
  }
}

test "setting the missing populations to 0 changes nothing but what's uncounted" (seed: u32) {
  world = random_world(seed, targets: 14, others: 11, transmitters: 60)
  targets = Regions.of(world.targets)
  var filled = world.network()
  for region in 0..128 {
    if not world.populations.has(region) { filled.set_population(region, 0) }
  }

  for max_steps in [0, 1, 1 << 12] {
    plan = world.network().choose(targets, max_steps)
    expect filled.choose(targets, max_steps) == Plan { ..plan, uncounted: Regions {} }
  }
}
