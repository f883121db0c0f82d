// Runs the calls on large and hard networks in a real build, where they have to be quick.
import coverage { Network, Region, Regions, Transmitter }
import random
import ./support/networks { add_tangle, chain, span }

const transmitters = 100_000

fn check(holds: Bool, what: Str) {
  if not holds { panic("expected that {what}") }
}

fn check_time(start: MonotonicTime, what: Str) {
  time = Clock.monotonic() - start
  Console.print("{what}: {time}")
  check(time < 10s, "{what} takes under 10 s")
}

fn reaches_all(network: Network, ids: [Transmitter], targets: Regions) -> Bool {
  targets.list().all(region => ids.any(id => network.coverage[id].has(region)))
}

// Each transmitter reaches one of the first 64 regions, and a few of the others.
fn large_network() -> Network {
  var rng = random.new(0)
  var network = Network.new()
  _ = add_tangle(edit network, edit rng, 0, targets: 64, others: 64, transmitters, reach: 4)
  for region in 0..128 { network.set_population(region, 1_000 + rng.below(1_000_000)) }
  network
}

fn list_every_transmitter() {
  var network = large_network()
  targets = span(0, 64)
  everything = List.filled_by(transmitters, id => id)

  start = Clock.monotonic()
  thinned = network.update(targets, everything + everything)
  check(thinned.switch_on.is_empty(), "nothing is switched on")
  check(thinned.switch_off.size == transmitters - 64, "one is kept for each target")
  check(reaches_all(network, thinned.plan.transmitters, targets), "every target hears")

  for id in thinned.plan.transmitters { network.set_in_service(id, false) }
  mended = network.update(targets, thinned.plan.transmitters, thinned.heard_so_far)
  check(mended.switch_off == thinned.plan.transmitters, "the failed ones are switched off")
  check(reaches_all(network, mended.switch_on, targets), "the failed ones are replaced")
  check(mended.newly_woken.is_empty(), "nobody is newly woken")

  for id in everything { network.set_in_service(id, false) }
  comparison = network.compare(targets, everything)
  check(comparison.out_of_service == everything, "all are listed as out of service")
  check(comparison.plan.cut_off == targets, "every target is cut off")

  for id in everything { network.set_in_service(id, true) }
  check(network.update(targets, everything) == thinned, "the repairs restore the first update")
  check_time(start, "updating a list of {transmitters}")
}

fn change_every_transmitter() {
  var network = large_network()
  coast = Regions.only(127)
  last_on_coast = network.coverage.find_last_where(reached => reached.has_all(coast))

  start = Clock.monotonic()
  for id in 0..transmitters {
    dark = network.set_coverage(id, network.coverage[id].difference(coast))
    expected = if id == last_on_coast { coast } else { Regions {} }
    check(dark == expected, "the coast goes dark with its last transmitter")
  }

  check(network.choose(coast).unreachable == coast, "the coast is unreachable")

  // This is the slowest kind of change, since it has to look at every transmitter.
  for id in 0..1_000 {
    inland = network.coverage[id]
    check(network.set_coverage(id, inland.union(coast)).is_empty(), "a gain leaves nothing dark")
    check(network.set_coverage(id, inland) == coast, "the coast goes dark again")
  }

  check_time(start, "changing {transmitters} transmitters")
}

fn update_a_chain() {
  (network, targets) = chain(30)
  start = Clock.monotonic()
  update = network.update(targets, [])
  check(update.plan.was_cut_short, "the chain is cut short")
  check(update.newly_woken.count() == 45, "45 regions are newly woken")
  check_time(start, "updating a chain of 30")
}

fn main() {
  list_every_transmitter()
  change_every_transmitter()
  update_a_chain()
}
