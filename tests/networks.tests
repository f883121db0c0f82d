// Builds the networks that the examples in this folder start from.
import coverage { Network, Population, Region, Regions }

pub fn network_of(coverage: [List<Region>], populations: [(Region, Population)] = []) -> Network {
  var network = Network.new()
  for reached in coverage { _ = network.add_transmitter(Regions.of(reached)) }
  for (region, people) in populations { network.set_population(region, people) }
  network
}
