// A plain model of the package, which is written from the spec and uses no masks. The other files
// here compare the package with it.
import coverage { Network, Plan, Population, Region, Regions, Update }

pub data World {
  coverage: List<List<Region>>,
  targets: List<Region>,
  populations: Map<Region, Population>,
  // The transmitters that are out of service. A number that no transmitter has means nothing.
  failed: List<Int> = [],
}

pub fn World.network(self) -> Network {
  var network = Network.new()
  for reached in @coverage { _ = network.add_transmitter(Regions.of(reached)) }
  for region, people in @populations { network.set_population(region, people) }
  for id in 0..@coverage.size { network.set_in_service(id, not @failed.has(id)) }
  network
}

pub fn World.all_transmitters(self) -> List<Int> { List.filled_by(@coverage.size, id => id) }

pub fn World.working(self, ids: [Int]) -> List<Int> { ids.filter(id => not @failed.has(id)) }

pub fn World.heard(self, ids: [Int]) -> Set<Region> {
  Set.of(@working(ids).flat_map(id => @coverage[id]))
}

pub fn World.outside(self, ids: [Int]) -> List<Region> {
  @heard(ids).keys().filter(region => not @targets.has(region)).sorted()
}

pub fn World.uncounted(self, ids: [Int]) -> List<Region> {
  @outside(ids).filter(region => not @populations.has(region))
}

pub fn World.unwarned(self, ids: [Int]) -> List<Region> {
  heard = @heard(ids)
  Set.of(@targets).keys().filter(target => not heard.has(target)).sorted()
}

pub fn World.unreachable(self) -> List<Region> { @unwarned(@all_transmitters()) }

pub fn World.cut_off(self) -> List<Region> {
  @unreachable().filter(target => @coverage.any(reached => reached.has(target)))
}

// People come first, and regions break a tie.
pub type Cost = (Int, Int)

pub fn World.cost(self, outside: [Region]) -> Cost {
  (outside.sum(region => @populations.get(region) else 0), outside.size)
}

// Returns the items whose positions are the bits of `pick`.
pub fn subset<T: Plain>(items: [T], pick: Int) -> List<T> {
  var picked = List<T>()
  for at, item in items {
    if ((pick >> at) & 1) == 1 { picked.push(item) }
  }

  picked
}

// Tries every list of transmitters.
pub fn World.least_cost(self) -> Cost {
  everyone = @all_transmitters()
  unreachable = @unreachable()
  var least = @cost(@outside(everyone))
  for pick in 0..(1 << everyone.size) {
    ids = subset(everyone, pick)
    if @unwarned(ids) == unreachable { least = min(least, @cost(@outside(ids))) }
  }

  least
}

// Tries every set of outside regions, and so can take many more transmitters than `least_cost`.
pub fn World.least_cost_by_regions(self) -> Cost {
  everyone = @all_transmitters()
  unreachable = @unreachable()
  others = @outside(everyone)
  spills = everyone.map(id => @outside([id]))
  var least = @cost(others)
  for pick in 0..(1 << others.size) {
    allowed = subset(others, pick)
    if @cost(allowed) >= least { continue }
    ids = everyone.filter(id => spills[id].all(region => allowed.has(region)))
    if @unwarned(ids) == unreachable { least = @cost(allowed) }
  }

  least
}

pub fn World.expect_sound(self, plan: Plan) {
  @expect_covers(plan)
  @expect_no_needless_region(plan.transmitters, kept: [])
}

// These rules hold of an update's plan too.
fn World.expect_covers(self, plan: Plan) {
  expect @unwarned(plan.transmitters) == @unreachable()
  expect plan.unreachable.list() == @unreachable()
  expect plan.cut_off.list() == @cut_off()
  expect @working(plan.transmitters) == plan.transmitters
  expect plan.outside.list() == @outside(plan.transmitters)
  expect plan.outside_people == @cost(plan.outside.list()).0
  expect plan.uncounted.list() == @uncounted(plan.transmitters)
  for at in 0..plan.transmitters.size {
    var fewer = copy plan.transmitters
    _ = fewer.remove(at)
    expect @unwarned(fewer) != @unreachable()
  }
}

// No outside region of `ids` can be spared without reaching another, while `kept` stays on.
fn World.expect_no_needless_region(self, ids: [Int], kept: [Int]) {
  outside = @outside(ids)
  within = @all_transmitters().filter(id => @outside([id]).all(region => outside.has(region)))
  for spared in outside {
    expect @unwarned(within.filter(id => not @coverage[id].has(spared)) + kept) != @unreachable()
  }
}

// A warning that's on the air: the transmitters that are listed, and the regions that heard it
// earlier.
pub data Live { airing: List<Int>, earlier: List<Region> }

fn World.has_heard(self, live: Live, region: Region) -> Bool {
  live.earlier.has(region) or live.airing.any(id => @coverage[id].has(region))
}

pub fn World.newly_woken(self, live: Live, ids: [Int]) -> List<Region> {
  @outside(ids).filter(region => not @has_heard(live, region))
}

// The best update is the best plan for the waiting targets, on a map without the other regions that
// it's free to reach.
pub fn World.what_waits(self, live: Live) -> World {
  waiting = @unwarned(live.airing)
  coverage = @coverage.map(reached => {
    reached.filter(region => {
      waiting.has(region) or not (@targets.has(region) or @has_heard(live, region))
    })
  })

  World { ..self, coverage, targets: waiting }
}

// The least that could be switched on is the best plan for the waiting targets, by the transmitters
// that newly wake no other regions, on a map without the other targets.
pub fn World.least_switched_on(self, live: Live, newly_woken: [Region]) -> Cost {
  waiting = @unwarned(live.airing)
  coverage = @working(@all_transmitters())
    .filter(id => @newly_woken(live, [id]).all(region => newly_woken.has(region)))
    .map(id => @coverage[id].filter(region => waiting.has(region) or not @targets.has(region)))
  World { coverage, targets: waiting, populations: @populations }.least_cost_by_regions()
}

// Drops the loudest spare transmitter, and looks again.
fn World.after_spares_go(self, live: Live, added: [Int]) -> List<Int> {
  var on = Set.of(@working(live.airing) + added).keys().sorted()
  loop {
    spares = on.filter(id => {
      live.airing.has(id) and @unwarned(on.filter(other => other != id)) == @unwarned(on)
    })

    loudest = spares.max_by(id => (@cost(@outside([id])), id)) else return on
    on = on.filter(id => id != loudest)
  }
}

pub fn World.choose(self, max_steps: Size?) -> Plan {
  @network().choose(Regions.of(@targets), max_steps)
}

pub fn World.update(self, live: Live, max_steps: Size?) -> Update {
  @network().update(Regions.of(@targets), live.airing, Regions.of(live.earlier), max_steps)
}

pub fn World.expect_sound_update(self, live: Live, update: Update) {
  chosen = update.plan.transmitters
  @expect_covers(update.plan)
  @expect_no_needless_region(update.switch_on, kept: live.airing)
  expect chosen == @after_spares_go(live, update.switch_on)
  expect update.switch_on == chosen.filter(id => not live.airing.has(id))
  expect update.switch_off == Set.of(live.airing).keys().filter(id => not chosen.has(id)).sorted()

  waiting = @unwarned(live.airing)
  for id in update.switch_on {
    lost = @unwarned(chosen.filter(other => other != id))
    expect lost.any(target => waiting.has(target) and @coverage[id].has(target))

    earlier = @working(List.filled_by(id, other => other))
    expect earlier.all(other => @heard([other]) != @heard([id]))
  }

  newly_woken = @newly_woken(live, chosen)
  expect update.newly_woken.list() == newly_woken
  expect update.newly_woken_people == @cost(newly_woken).0
  expect update.newly_uncounted.list() == newly_woken.filter(region => not @populations.has(region))

  heard = @heard(chosen)
  for region in 0..128 {
    expect update.heard_so_far.has(region) == (@has_heard(live, region) or heard.has(region))
  }
}

// Gives a transmitter new regions, and returns those that went dark.
pub fn World.change(edit self, id: Int, take reached: List<Region>) -> List<Region> {
  everyone = @all_transmitters()
  before = @heard(everyone)
  @coverage[id] = reached
  before.difference(@heard(everyone)).keys().sorted()
}
