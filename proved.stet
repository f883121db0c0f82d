// Claims about calls that leave out `max_steps`. They can't go on `choose` or `compare`, which
// can't tell whether an argument was left out. The package's users can't import this file.
//
// The limit is written out here, so that a change to the package's own default breaks these claims.
import ./coverage { Comparison, Network, Plan, Regions, Transmitter }
import ./search

pub fn choose_by_default(network: Network, targets: Regions) -> Plan {
  // No network can keep the caller waiting for more steps than this, and no search gives up sooner.
  claim search.Search.prune.calls.size <= 100_000
  claim if result.was_cut_short { search.Search.prune.calls.size == 100_000 }

  // So all that's claimed of a plan with a limit holds of this one too.
  claim result == network.choose(targets, max_steps: 100_000)

  network.choose(targets)
}

pub fn compare_by_default(
  network: Network,
  targets: Regions,
  proposed: [Transmitter],
) -> Comparison {
  claim search.Search.prune.calls.size <= 100_000
  claim if succeeds {
    result == network.compare(targets, proposed, max_steps: 100_000)
  }

  network.compare(targets, proposed)
}
