// Builds the networks that several tests start from. It isn't a .tests file, so that
// test/large.stet can import it too.
import coverage { Network, Population, Region, Regions }
import random

pub fn network_of(coverage: [List<Region>], populations: [(Region, Population)] = []) -> Network {
  var network = Network.new()
  for reached in coverage { _ = network.add_transmitter(Regions.of(reached)) }
  for (region, people) in populations { network.set_population(region, people) }
  network
}

pub fn span(first: Region, count: Size) -> Regions {
  Regions.of(List.filled_by(count, at => Region(first + at)))
}

// Adds a chain in the regions from `first` on, and returns its targets. Each target shares an
// outside region with the next, so a chain of 20 takes more than the default limit.
pub fn add_chain(edit network: Network, length: Int, first: Region = 0) -> Regions {
  for at in 0..length {
    near = first + length + 3 * at
    for (one, other) in [(0, 1), (1, 2), (0, 2), (2, 3)] {
      _ = network.add_transmitter(Regions.of([first + at, near + one, near + other]))
    }
  }

  span(first, length)
}

// Returns a network that has nothing but a chain, and its targets.
pub fn chain(length: Int) -> (Network, Regions) {
  var network = Network.new()
  targets = add_chain(edit network, length)
  (network, targets)
}

// Adds targets from `first` on, followed by their outside regions, and returns the targets. Each
// transmitter reaches one target and up to `reach` of those regions.
pub fn add_tangle(
  edit network: Network,
  edit rng: random.Rng,
  first: Region,
  targets: Size,
  others: Size,
  transmitters: Size,
  reach: Size,
) -> Regions {
  for id in 0..transmitters {
    spill = List.filled_by(reach, _ => Region(first + targets + rng.below(others)))
    _ = network.add_transmitter(Regions.of(spill).union(Regions.only(first + id % targets)))
  }

  span(first, targets)
}

// Adds a tangle whose regions come from a formula, so that the steps that it takes are known.
pub fn add_web(
  edit network: Network,
  first: Region,
  targets: Size,
  others: Size,
  transmitters: Size,
  reach: Size,
) -> Regions {
  for id in 0..transmitters {
    offsets = List.filled_by(reach, at => (id.pow(3) + at * (1 + id % 37)) % others)
    spill = Regions.of(offsets.map(offset => Region(first + targets + offset)))
    _ = network.add_transmitter(spill.union(Regions.only(first + id % targets)))
  }

  span(first, targets)
}

// Each valley has one target, and three transmitters that each wake two of its three towns. The
// first of them reaches `beyond` too. At best, a valley wakes 21,000 + 22,000 people.
pub fn valleys(count: Int, beyond: Regions = Regions {}) -> (Network, Regions) {
  var network = Network.new(), targets = Regions {}
  for target in 0..4 * count by 4 {
    targets = targets.union(Regions.only(target))
    for town in 1..=3 {
      network.set_population(target + town, 20_000 + 1_000 * town)
      reached = Regions.of([target, target + town, target + town % 3 + 1])
      _ = network.add_transmitter(if town == 1 { reached.union(beyond) } else { reached })
    }
  }

  (network, targets)
}
