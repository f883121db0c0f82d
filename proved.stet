// Claims about the package as a caller uses it. The package's users can't import this file.
import ./coverage { Comparison, Network, Plan, Region, Regions, Transmitter, Update }
import ./search
import ./terms/lists { hears }

// `choose` can't tell whether `max_steps` was left out, so these three make such a call. The limit
// is written out here, so that a change to the package's own default breaks their claims.
pub fn choose_by_default(network: Network, targets: Regions) -> Plan {
  // No network can keep the caller waiting for more steps than this, and no search gives up sooner.
  claim search.Search.prune.calls.size <= 100_000
  claim if result.was_cut_short { search.Search.prune.calls.size == 100_000 }

  // So all that's claimed of a plan with a limit holds of this one too.
  claim result == network.choose(targets, max_steps: 100_000)

  network.choose(targets)
}

pub fn compare_by_default(
  network: Network,
  targets: Regions,
  proposed: [Transmitter],
) -> Comparison {
  claim search.Search.prune.calls.size <= 100_000
  claim if succeeds {
    result == network.compare(targets, proposed, max_steps: 100_000)
  }

  network.compare(targets, proposed)
}

pub fn update_by_default(
  network: Network,
  targets: Regions,
  airing: [Transmitter],
  heard_earlier: Regions,
) -> Update {
  claim search.Search.prune.calls.size <= 100_000
  claim if succeeds {
    result == network.update(targets, airing, heard_earlier, max_steps: 100_000)
  }

  network.update(targets, airing, heard_earlier)
}

// Whatever the missing figures turn out to be, a count is never too high, and it's only too low if
// it says that it's incomplete. `census` has the real population of every region.
pub fn compare_with_census(
  network: Network,
  census: Network,
  targets: Regions,
  proposed: [Transmitter],
  max_steps: Size?,
) -> Comparison {
  proved require agrees(network, census)
  claim if succeeds {
    is_honest(result.outside_people, result.outside, result.uncounted, census)
  }

  claim if succeeds {
    is_honest(result.plan.outside_people, result.plan.outside, result.plan.uncounted, census)
  }

  comparison = network.compare(targets, proposed, max_steps)
  proof counts_honestly(network, census, comparison.outside, comparison.uncounted)
  proof counts_honestly(network, census, comparison.plan.outside, comparison.plan.uncounted)
  comparison
}

pub fn update_with_census(
  network: Network,
  census: Network,
  targets: Regions,
  airing: [Transmitter],
  heard_earlier: Regions,
  max_steps: Size?,
) -> Update {
  proved require agrees(network, census)
  claim if succeeds {
    is_honest(result.newly_woken_people, result.newly_woken, result.newly_uncounted, census)
  }

  claim if succeeds {
    is_honest(result.plan.outside_people, result.plan.outside, result.plan.uncounted, census)
  }

  update = network.update(targets, airing, heard_earlier, max_steps)
  proof counts_honestly(network, census, update.newly_woken, update.newly_uncounted)
  proof counts_honestly(network, census, update.plan.outside, update.plan.uncounted)
  update
}

// Whatever a transmitter used to reach, a change leaves the very same network. So nothing that's
// asked of it afterward can depend on the old regions.
pub fn forgets_old_regions(
  network: Network,
  id: Transmitter,
  former: Regions,
  reached: Regions,
) -> ProofOnly<Bool> {
  proved require 0 <= id < network.coverage.size
  claim succeeds and result

  var direct = copy network, roundabout = copy network
  _ = direct.set_coverage(id, reached)
  _ = roundabout.set_coverage(id, former)
  _ = roundabout.set_coverage(id, reached)
  proof_only(identical(direct, roundabout))
}

pub fn same_regions_change_nothing(network: Network, id: Transmitter) -> ProofOnly<Bool> {
  proved require 0 <= id < network.coverage.size
  claim succeeds and result

  var changed = copy network
  dark = changed.set_coverage(id, network.full_coverage[id])
  proof_only(dark.is_empty() and identical(changed, network))
}

// No target loses the warning to a change without the caller being told, and there's no false
// alarm. This goes by who hears the plans themselves.
pub fn tells_who_loses_the_warning(
  network: Network,
  id: Transmitter,
  reached: Regions,
  targets: Regions,
  max_steps: Size?,
) -> ProofOnly<Bool> {
  proved require 0 <= id < network.coverage.size
  claim succeeds and result

  var changed = copy network
  dark = changed.set_coverage(id, reached)
  before = network.choose(targets, max_steps)
  after = changed.choose(targets, max_steps)
  proof_only(
    every region: Region {
      if targets.has(region) {
        dark.has(region)
          == (hears(network.coverage, before.transmitters, region)
            and not hears(changed.coverage, after.transmitters, region))
      }
    }
  )
}

// Whether the census has every figure that the network was given.
pub spec fn agrees(network: Network, census: Network) -> Bool {
  every region: Region {
    if network.counted.has(region) { census.populations[region] == network.populations[region] }
  }
}

pub spec fn is_honest(people: Int, outside: Regions, uncounted: Regions, census: Network) -> Bool {
  real = census.total_population(outside)
  if uncounted.is_empty() { people == real } else { people <= real }
}

proof fn counts_honestly(network: Network, census: Network, outside: Regions, uncounted: Regions) {
  require agrees(network, census)
  require every region: Region {
    if outside.has(region) { network.counted.has(region) or uncounted.has(region) }
  }

  claim is_honest(network.total_population(outside), outside, uncounted, census)
}
