// Compares the package with a plain model, which is written from the spec and uses no masks.
import coverage { Network, Plan, Population, Region, Regions, Update }
import random
import ../test/support/networks { span }

data World {
  coverage: List<List<Region>>,
  targets: List<Region>,
  populations: Map<Region, Population>,
  // The transmitters that are out of service. A number that no transmitter has means nothing.
  failed: List<Int> = [],
}

fn World.network(self) -> Network {
  var network = Network.new()
  for reached in @coverage { _ = network.add_transmitter(Regions.of(reached)) }
  for region, people in @populations { network.set_population(region, people) }
  for id in 0..@coverage.size { network.set_in_service(id, not @failed.has(id)) }
  network
}

fn World.all_transmitters(self) -> List<Int> { List.filled_by(@coverage.size, id => id) }

fn World.working(self, ids: [Int]) -> List<Int> { ids.filter(id => not @failed.has(id)) }

fn World.heard(self, ids: [Int]) -> Set<Region> {
  Set.of(@working(ids).flat_map(id => @coverage[id]))
}

fn World.outside(self, ids: [Int]) -> List<Region> {
  @heard(ids).keys().filter(region => not @targets.has(region)).sorted()
}

fn World.uncounted(self, ids: [Int]) -> List<Region> {
  @outside(ids).filter(region => not @populations.has(region))
}

fn World.unwarned(self, ids: [Int]) -> List<Region> {
  heard = @heard(ids)
  Set.of(@targets).keys().filter(target => not heard.has(target)).sorted()
}

fn World.unreachable(self) -> List<Region> { @unwarned(@all_transmitters()) }

fn World.cut_off(self) -> List<Region> {
  @unreachable().filter(target => @coverage.any(reached => reached.has(target)))
}

// People come first, and regions break a tie.
type Cost = (Int, Int)

fn World.cost(self, outside: [Region]) -> Cost {
  (outside.sum(region => @populations.get(region) else 0), outside.size)
}

// Returns the items whose positions are the bits of `pick`.
fn subset<T: Plain>(items: [T], pick: Int) -> List<T> {
  var picked = List<T>()
  for at, item in items {
    if ((pick >> at) & 1) == 1 { picked.push(item) }
  }

  picked
}

// Tries every list of transmitters.
fn World.least_cost(self) -> Cost {
  everyone = @all_transmitters()
  unreachable = @unreachable()
  var least = @cost(@outside(everyone))
  for pick in 0..(1 << everyone.size) {
    ids = subset(everyone, pick)
    if @unwarned(ids) == unreachable { least = min(least, @cost(@outside(ids))) }
  }

  least
}

// Tries every set of outside regions, and so can take many more transmitters than `least_cost`.
fn World.least_cost_by_regions(self) -> Cost {
  everyone = @all_transmitters()
  unreachable = @unreachable()
  others = @outside(everyone)
  spills = everyone.map(id => @outside([id]))
  var least = @cost(others)
  for pick in 0..(1 << others.size) {
    allowed = subset(others, pick)
    if @cost(allowed) >= least { continue }
    ids = everyone.filter(id => spills[id].all(region => allowed.has(region)))
    if @unwarned(ids) == unreachable { least = @cost(allowed) }
  }

  least
}

fn World.expect_sound(self, plan: Plan) {
  @expect_covers(plan)
  @expect_no_needless_region(plan.transmitters, kept: [])
}

// These rules hold of an update's plan too.
fn World.expect_covers(self, plan: Plan) {
  expect @unwarned(plan.transmitters) == @unreachable()
  expect plan.unreachable.list() == @unreachable()
  expect plan.cut_off.list() == @cut_off()
  expect @working(plan.transmitters) == plan.transmitters
  expect plan.outside.list() == @outside(plan.transmitters)
  expect plan.outside_people == @cost(plan.outside.list()).0
  expect plan.uncounted.list() == @uncounted(plan.transmitters)
  for at in 0..plan.transmitters.size {
    var fewer = copy plan.transmitters
    _ = fewer.remove(at)
    expect @unwarned(fewer) != @unreachable()
  }
}

// No outside region of `ids` can be spared without reaching another, while `kept` stays on.
fn World.expect_no_needless_region(self, ids: [Int], kept: [Int]) {
  outside = @outside(ids)
  within = @all_transmitters().filter(id => @outside([id]).all(region => outside.has(region)))
  for spared in outside {
    expect @unwarned(within.filter(id => not @coverage[id].has(spared)) + kept) != @unreachable()
  }
}

// The regions are drawn from all 128, so that they fall in both halves of a mask.
fn random_world(seed: u32, targets: Int, others: Int, transmitters: Int) -> World {
  var rng = random.new(seed)
  var shuffled = span(0, 128).list()
  rng.shuffle(edit shuffled)

  var coverage = List<List<Region>>()
  for _ in 0..transmitters {
    var reached = List<Region>()
    for _ in 0..1 + rng.below(2) { reached.push(shuffled[rng.below(targets)]) }
    for _ in 0..1 + rng.below(4) { reached.push(shuffled[targets + rng.below(others)]) }
    coverage.push(reached)
  }

  // Small populations make many ties, and some regions are left without one.
  most_people = [0, 3, 100, 1_000_000][rng.below(4)]
  var populations = Map<Region, Population>()
  for region in shuffled {
    if rng.below(8) > 0 { populations[region] = rng.below(most_people + 1) }
  }

  World { coverage, targets: copy shuffled[..targets], populations }
}

test "no list of transmitters does better, in any world" (drawn: World) {
  world = World { ..drawn, coverage: copy drawn.coverage.first_items(7) }
  plan = world.choose(max_steps: none)
  world.expect_sound(plan)
  expect not plan.was_cut_short
  expect world.cost(plan.outside.list()) == world.least_cost()
}

test "no list of transmitters does better, where they overlap a lot" (seed: u32) {
  world = random_world(seed, targets: 4, others: 9, transmitters: 8)
  plan = world.choose(max_steps: none)
  world.expect_sound(plan)
  expect not plan.was_cut_short
  expect world.cost(plan.outside.list()) == world.least_cost()
}

// These are large enough that the bound seldom settles them, and the search has to branch.
test "no set of outside regions does better, with many transmitters" (seed: u32) {
  world = random_world(seed, targets: 14, others: 11, transmitters: 60)
  plan = world.choose(max_steps: none)
  world.expect_sound(plan)
  expect not plan.was_cut_short
  expect world.cost(plan.outside.list()) == world.least_cost_by_regions()
}

test "with a limit, a plan is sound, and is the best unless it says otherwise" (seed: u32) {
  world = random_world(seed, targets: 14, others: 11, transmitters: 60)
  least = world.least_cost_by_regions()
  for max_steps in [0, 1, 2, 3, 5, 8, 13, 1 << 12] {
    plan = world.choose(max_steps)
    world.expect_sound(plan)
    expect plan.was_cut_short or world.cost(plan.outside.list()) == least

    // A whole search of 11 regions has fewer than 2^12 steps.
    if max_steps == 1 << 12 { expect not plan.was_cut_short }
  }
}

test "a higher limit never gives a worse plan" (seed: u32) {
  world = random_world(seed, targets: 14, others: 20, transmitters: 40)
  network = world.network()
  costs = List.filled_by(30, max_steps => {
    world.cost(network.choose(Regions.of(world.targets), max_steps).outside.list())
  })

  expect costs.reversed().is_sorted()
}

test "a limit ends the search of a network that's too tangled to finish" {
  // Uneven populations would make it easy.
  drawn = random_world(1, targets: 64, others: 64, transmitters: 1_000)
  world = World { ..drawn, populations: Map() }
  plan = world.choose(max_steps: 100)
  expect plan.was_cut_short
  world.expect_sound(plan)
}

test "an outage gives the plan of a network that's rebuilt without it" (seed: u32, pick: u16) {
  drawn = random_world(seed, targets: 6, others: 9, transmitters: 16)
  everyone = drawn.all_transmitters()
  world = World { ..drawn, failed: subset(everyone, pick) }
  working = world.working(everyone)
  rebuilt = World { ..drawn, coverage: working.map(id => drawn.coverage[id]) }
  for max_steps in [0, 1, 1 << 12] {
    plan = world.choose(max_steps)
    world.expect_sound(plan)

    renumbered = rebuilt.choose(max_steps)
    transmitters = renumbered.transmitters.map(id => working[id])
    expect plan == Plan { ..renumbered, transmitters, cut_off: plan.cut_off }
  }
}

test "a comparison agrees with the model" (seed: u32, pick: u8, outages: u8) {
  drawn = random_world(seed, targets: 3, others: 4, transmitters: 8)
  world = World { ..drawn, failed: subset(drawn.all_transmitters(), each(0, Int(outages))) }
  proposed = subset(drawn.all_transmitters(), pick)
  comparison = world.network().compare(Regions.of(world.targets), proposed.reversed() + proposed)
  expect comparison.plan == world.network().choose(Regions.of(world.targets))

  missed = world.unwarned(proposed).filter(target => not world.unreachable().has(target))
  cost = world.cost(world.outside(proposed))
  expect comparison.missed.list() == missed
  expect comparison.outside.list() == world.outside(proposed)
  expect comparison.outside_people == cost.0
  expect comparison.uncounted.list() == world.uncounted(proposed)
  expect comparison.out_of_service == proposed.filter(id => world.failed.has(id))

  if not missed.is_empty() {
    expect comparison.verdict == :misses_targets
  } else if cost == world.least_cost() {
    expect comparison.verdict == :wakes_as_many
  } else {
    expect comparison.verdict == :wakes_more
  }

  chosen = comparison.plan.transmitters
  expect comparison.to_add == chosen.filter(id => not proposed.has(id))
  expect comparison.to_drop == proposed.filter(id => not chosen.has(id))
}

// An area is a world of seven regions, of which the first two are targets.
fn random_area(first: Region, edit rng: random.Rng) -> World {
  var coverage = List<List<Region>>()
  for id in 0..6 {
    var towns = List.filled_by(5, town => Region(first + 2 + town))
    rng.shuffle(edit towns)
    coverage.push([Region(first + id % 2), towns[0], towns[1], towns[2]])
  }

  var populations = Map<Region, Population>()
  for region in first..first + 7 { populations[region] = 20 + rng.below(20) }
  World { coverage, targets: [first, first + 1], populations }
}

// The model can search one area at a time, so this knows the answer for a whole map. If there's a
// city, then every area has a transmitter that wakes it, and they only come apart once it's
// decided.
test "areas that are apart are planned within the usual limit" (seed: u32, has_city: Bool) {
  city = 127
  var rng = random.new(seed)
  var world = World { coverage: [], targets: [], populations: Map() }
  world.populations[city] = rng.below(800)
  var sparing_city: Cost = (0, 0), waking_city = world.cost([city])
  for first in 0..126 by 7 {
    var area = random_area(first, edit rng)
    world.coverage.extend(area.coverage)
    world.targets.extend(area.targets)
    for region, people in area.populations { world.populations[region] = people }
    sparing_city = plus(sparing_city, area.least_cost())

    if has_city {
      world.coverage.push([first, city])
      area.coverage.push([first])
    }

    waking_city = plus(waking_city, area.least_cost())
  }

  plan = world.choose(max_steps: 100_000)
  world.expect_sound(plan)
  expect not plan.was_cut_short
  expect world.cost(plan.outside.list()) == min(sparing_city, waking_city)
}

fn plus(cost: Cost, more: Cost) -> Cost { (cost.0 + more.0, cost.1 + more.1) }

// No model can search 128 regions. But renumbering sends the search down other paths, so a wrong
// cut would be likely to show up as a different cost.
test "at full size, the cost doesn't depend on how things are numbered" (seed: u32) {
  world = random_world(seed, targets: 30, others: 98, transmitters: 90)
  mirrored = World {
    coverage: world.coverage.reversed().map(reached => reached.map(mirror)),
    targets: world.targets.map(mirror),
    populations: Map.of_pairs(world.populations.map((region, people) => (mirror(region), people))),
  }

  plan = world.choose(max_steps: none)
  mirrored_plan = mirrored.choose(max_steps: none)
  world.expect_sound(plan)
  mirrored.expect_sound(mirrored_plan)
  expect world.cost(plan.outside.list()) == mirrored.cost(mirrored_plan.outside.list())
}

fn mirror(region: Region) -> Region { 127 - region }

test "a target's own population doesn't change the plan" (seed: u32, people: Population) {
  world = random_world(seed, targets: 14, others: 11, transmitters: 60)
  targets = Regions.of(world.targets)
  var crowded = world.network()
  for target in world.targets { crowded.set_population(target, people) }
  for max_steps in [0, 1, 1 << 12] {
    expect crowded.choose(targets, max_steps) == world.network().choose(targets, max_steps)
  }
}

test "setting the missing populations to 0 changes nothing but what's uncounted" (seed: u32) {
  world = random_world(seed, targets: 14, others: 11, transmitters: 60)
  targets = Regions.of(world.targets)
  var filled = world.network()
  for region in 0..128 {
    if not world.populations.has(region) { filled.set_population(region, 0) }
  }

  for max_steps in [0, 1, 1 << 12] {
    plan = world.network().choose(targets, max_steps)
    expect filled.choose(targets, max_steps) == Plan { ..plan, uncounted: Regions {} }
  }
}

// A warning that's on the air: the transmitters that are listed, and the regions that heard it
// earlier.
data Live { airing: List<Int>, earlier: List<Region> }

fn World.has_heard(self, live: Live, region: Region) -> Bool {
  live.earlier.has(region) or live.airing.any(id => @coverage[id].has(region))
}

fn World.newly_woken(self, live: Live, ids: [Int]) -> List<Region> {
  @outside(ids).filter(region => not @has_heard(live, region))
}

// The best update is the best plan for the waiting targets, on a map without the other regions that
// it's free to reach.
fn World.what_waits(self, live: Live) -> World {
  waiting = @unwarned(live.airing)
  coverage = @coverage.map(reached => {
    reached.filter(region => {
      waiting.has(region) or not (@targets.has(region) or @has_heard(live, region))
    })
  })

  World { ..self, coverage, targets: waiting }
}

// The least that could be switched on is the best plan for the waiting targets, by the transmitters
// that newly wake no other regions, on a map without the other targets.
fn World.least_switched_on(self, live: Live, newly_woken: [Region]) -> Cost {
  waiting = @unwarned(live.airing)
  coverage = @working(@all_transmitters())
    .filter(id => @newly_woken(live, [id]).all(region => newly_woken.has(region)))
    .map(id => @coverage[id].filter(region => waiting.has(region) or not @targets.has(region)))
  World { coverage, targets: waiting, populations: @populations }.least_cost_by_regions()
}

// Drops the loudest spare transmitter, and looks again.
fn World.after_spares_go(self, live: Live, added: [Int]) -> List<Int> {
  var on = Set.of(@working(live.airing) + added).keys().sorted()
  loop {
    spares = on.filter(id => {
      live.airing.has(id) and @unwarned(on.filter(other => other != id)) == @unwarned(on)
    })

    loudest = spares.max_by(id => (@cost(@outside([id])), id)) else return on
    on = on.filter(id => id != loudest)
  }
}

fn World.choose(self, max_steps: Size?) -> Plan {
  @network().choose(Regions.of(@targets), max_steps)
}

fn World.update(self, live: Live, max_steps: Size?) -> Update {
  @network().update(Regions.of(@targets), live.airing, Regions.of(live.earlier), max_steps)
}

fn World.expect_sound_update(self, live: Live, update: Update) {
  chosen = update.plan.transmitters
  @expect_covers(update.plan)
  @expect_no_needless_region(update.switch_on, kept: live.airing)
  expect chosen == @after_spares_go(live, update.switch_on)
  expect update.switch_on == chosen.filter(id => not live.airing.has(id))
  expect update.switch_off == Set.of(live.airing).keys().filter(id => not chosen.has(id)).sorted()

  waiting = @unwarned(live.airing)
  for id in update.switch_on {
    lost = @unwarned(chosen.filter(other => other != id))
    expect lost.any(target => waiting.has(target) and @coverage[id].has(target))

    earlier = @working(List.filled_by(id, other => other))
    expect earlier.all(other => @heard([other]) != @heard([id]))
  }

  newly_woken = @newly_woken(live, chosen)
  expect update.newly_woken.list() == newly_woken
  expect update.newly_woken_people == @cost(newly_woken).0
  expect update.newly_uncounted.list() == newly_woken.filter(region => not @populations.has(region))

  heard = @heard(chosen)
  for region in 0..128 {
    expect update.heard_so_far.has(region) == (@has_heard(live, region) or heard.has(region))
  }
}

// About one transmitter in five is out, and one outside region in four heard the warning earlier.
fn random_live(seed: u32, edit world: World, listed: Int) -> Live {
  var rng = random.new(Int(seed) + 1)
  everyone = world.all_transmitters()
  world.failed = everyone.filter(_ => rng.below(5) == 0)
  Live {
    airing: List.filled_by(rng.below(listed + 1), _ => rng.below(everyone.size)),
    earlier: span(0, 128).list().filter(_ => rng.below(4) == 0),
  }
}

test "an update is sound at any limit, and the best unless it says otherwise" (seed: u32) {
  var world = random_world(seed, targets: 14, others: 11, transmitters: 60)
  live = random_live(seed, edit world, listed: 4)
  least = world.what_waits(live).least_cost_by_regions()
  for max_steps in [0, 1, 2, 3, 5, 1 << 12] {
    update = world.update(live, max_steps)
    world.expect_sound_update(live, update)
    expect update.plan.was_cut_short or world.cost(update.newly_woken.list()) == least
    if max_steps == 1 << 12 { expect not update.plan.was_cut_short }
  }
}

test "unless it's cut short, an update reaches the fewest who have already heard" (seed: u32) {
  var world = random_world(seed, targets: 8, others: 10, transmitters: 50)
  drawn = random_live(seed, edit world, listed: 3)
  var rng = random.new(seed)
  earlier = span(0, 128).list().filter(_ => rng.below(3) > 0)
  live = Live { ..drawn, earlier }
  best = world.update(live, max_steps: none)
  expect not best.plan.was_cut_short
  expect world.cost(world.outside(best.switch_on))
    == world.least_switched_on(live, best.newly_woken.list())

  newly_waking = world.what_waits(live).network()
  for max_steps in [0, 1, 2, 3, 5, 8, 13, 1 << 12] {
    update = world.update(live, max_steps)
    world.expect_sound_update(live, update)
    expect update.plan.was_cut_short or update == best

    // Who's newly woken has first call on the limit, so it's as if nothing else were asked.
    waiting = Regions.of(world.unwarned(live.airing))
    expect update.newly_woken == newly_waking.choose(waiting, max_steps).outside
  }
}

test "spares go in order, where most of a long list is spare" (seed: u32) {
  var world = random_world(seed, targets: 6, others: 5, transmitters: 20)
  live = random_live(seed, edit world, listed: 25)
  world.expect_sound_update(live, world.update(live, max_steps: none))
}

test "the order of an update's list and its repeats change nothing" (seed: u32) {
  var world = random_world(seed, targets: 14, others: 11, transmitters: 60)
  live = random_live(seed, edit world, listed: 12)
  var airing = live.airing + live.airing
  var rng = random.new(seed)
  rng.shuffle(edit airing)
  for max_steps in [0, 2, 1 << 12] {
    expect world.update(Live { ..live, airing }, max_steps) == world.update(live, max_steps)
  }
}

test "a higher limit never gives a worse update" (seed: u32) {
  var world = random_world(seed, targets: 14, others: 24, transmitters: 50)
  live = random_live(seed, edit world, listed: 2)
  costs = List.filled_by(30, max_steps => {
    world.cost(world.update(live, max_steps).newly_woken.list())
  })

  expect costs.reversed().is_sorted()
}

test "with nothing listed or heard, an update gives the ordinary plan" (seed: u32) {
  var world = random_world(seed, targets: 14, others: 11, transmitters: 60)
  _ = random_live(seed, edit world, listed: 0)
  for max_steps in [0, 1, 2, 1 << 12] {
    plan = world.choose(max_steps)
    expect world.update(Live { airing: [], earlier: [] }, max_steps).plan == plan
  }
}

test "a warning is followed through failures, repairs and moves" (seed: u32) {
  var rng = random.new(seed)
  var world = random_world(seed, targets: 5, others: 6, transmitters: 7)
  var network = world.network(), live = Live { airing: [], earlier: [] }
  everyone = world.all_transmitters()
  map = world.heard(everyone).keys()
  for _ in 0..6 {
    (marked, is_working) = (rng.below(7), rng.below(2) == 0)
    network.set_in_service(marked, is_working)
    world.failed = world.failed.filter(id => id != marked)
    if not is_working { world.failed.push(marked) }
    if rng.below(2) == 0 { world.targets = map.filter(_ => rng.below(3) == 0) }

    update = network.update(Regions.of(world.targets), live.airing, Regions.of(live.earlier))
    world.expect_sound_update(live, update)

    // No list at all that covers the targets newly wakes fewer.
    for pick in 0..(1 << 7) {
      rival = subset(everyone, pick)
      if world.unwarned(rival) != update.plan.unreachable.list() { continue }
      expect world.cost(update.newly_woken.list()) <= world.cost(world.newly_woken(live, rival))
    }

    live = Live { airing: update.plan.transmitters, earlier: update.heard_so_far.list() }
  }
}

// Gives a transmitter new regions, and returns those that went dark.
fn World.change(edit self, id: Int, take reached: List<Region>) -> List<Region> {
  everyone = @all_transmitters()
  before = @heard(everyone)
  @coverage[id] = reached
  before.difference(@heard(everyone)).keys().sorted()
}

// The model's network is built afresh each time, so it can't know what anything used to reach.
test "after changes and outages, the answers are those of a rebuilt network" (seed: u32) {
  var rng = random.new(seed)
  var world = random_world(seed, targets: 5, others: 6, transmitters: 7)
  var network = world.network(), live = Live { airing: [], earlier: [] }
  targets = Regions.of(world.targets)
  map = Set.of(world.coverage.flat_map(reached => reached) + [0, 63, 64, 127]).keys()
  for _ in 0..8 {
    (marked, is_working) = (rng.below(7), rng.below(2) == 0)
    network.set_in_service(marked, is_working)
    world.failed = world.failed.filter(id => id != marked)
    if not is_working { world.failed.push(marked) }

    // The new regions are none, some transmitter's, or any at all.
    changed = rng.below(7)
    reached: List<Region> = match rng.below(4) {
      0 => []
      1 => world.coverage[rng.below(7)]
      else => map.filter(_ => rng.below(4) == 0)
    }

    dark = network.set_coverage(changed, Regions.of(reached))
    expect dark.list() == world.change(changed, reached)

    rebuilt = world.network()
    expect network == rebuilt
    expect network.compare(targets, live.airing) == rebuilt.compare(targets, live.airing)
    world.expect_sound(network.choose(targets))

    update = network.update(targets, live.airing, Regions.of(live.earlier))
    expect update == rebuilt.update(targets, live.airing, Regions.of(live.earlier))
    world.expect_sound_update(live, update)
    live = Live { airing: update.plan.transmitters, earlier: update.heard_so_far.list() }
  }
}
