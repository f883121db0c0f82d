// Plans easy areas beside hard ones that share no outside region with them.
import coverage { Network, Population, Region, Regions }

// Adds a chain in the regions from `first` on, and returns its targets. Each target shares an
// outside region with the next, so a chain of 20 takes more than the default limit.
fn add_chain(edit network: Network, length: Int, first: Region = 0) -> Regions {
  for at in 0..length {
    near = first + length + 3 * at
    for (one, other) in [(0, 1), (1, 2), (0, 2), (2, 3)] {
      _ = network.add_transmitter(Regions.of([first + at, near + one, near + other]))
    }
  }

  span(first, length)
}

fn span(first: Region, count: Size) -> Regions {
  Regions.of(List.filled_by(count, at => Region(first + at)))
}

// The chain has transmitters 0 to 95, and regions 0 to 96.
fn beside_a_chain(
  coverage: [List<Region>],
  populations: [(Region, Population)],
) -> (Network, Regions) {
  var network = Network.new()
  chain = add_chain(edit network, 24)
  for region in 24..=96 { network.set_population(region, 100) }
  for reached in coverage { _ = network.add_transmitter(Regions.of(reached)) }
  for (region, people) in populations { network.set_population(region, people) }
  (network, chain)
}

test "a hard chain doesn't spoil the plan or the update for a target beside it" {
  set_time_limit(120s)
  (network, chain) = beside_a_chain(
    [[110, 123, 124], [110, 120, 121], [110, 122], [110, 121, 124]],
    [(120, 80_000), (121, 60_000), (122, 60_000), (123, 60_000), (124, 60_000)],
  )
  targets = chain.union(Regions.only(110))
  expect network.choose(targets).transmitters.filter(id => id >= 96) == [98]
  expect network.update(targets, [], Regions.only(127)).switch_on.filter(id => id >= 96) == [98]
}

test "a hard chain doesn't spoil the plan for two targets that share a region" {
  set_time_limit(120s)
  (network, chain) = beside_a_chain(
    [[110, 122, 125], [111, 124], [110, 125], [110, 121, 123], [111, 122]],
    [(121, 60_000), (122, 40_000), (123, 60_000), (124, 80_000), (125, 80_000)],
  )
  plan = network.choose(chain.union(Regions.of([110, 111])))
  expect plan.outside.list().filter(region => region > 111) == [122, 125]
}

test "two chains that each take about 10,000 steps aren't cut short together" {
  set_time_limit(120s)
  var network = Network.new()
  west = add_chain(edit network, 14)
  east = add_chain(edit network, 14, first: 64)
  plan = network.choose(west.union(east))
  expect plan.outside.count() == 42 and not plan.was_cut_short
}
