// Picks the transmitters for a warning: they reach every target region, and wake as few people
// outside it as possible.

pub module

import arrays
import ./cover { hears, is_needed, is_reachable }
import ./regions { max_regions }
import ./search

pub type Region = regions.Region
pub type Regions = regions.Regions
pub type Transmitter = cover.Transmitter

// The limit, of about 281 trillion, keeps the total weight of 128 regions within an Int.
pub type Population = Int where 0 <= it < 1 << 48

pub type Network {
  // The regions that each transmitter reaches.
  pub readonly coverage: List<Regions>,
  // The people in each region, which is 0 until it's set.
  pub readonly populations: [Population; max_regions],
}

pub data Plan {
  // The transmitters to switch on, in rising order.
  transmitters: List<Transmitter>,
  // The regions that will hear the alert, though they aren't targets.
  outside: Regions,
  // The people in those regions.
  outside_people: Int,
  // The targets that no transmitter reaches. They have to be warned some other way.
  unreachable: Regions,
  // Whether the search stopped at `max_steps`, so that another choice might wake fewer people.
  was_cut_short: Bool,
}

pub fn Network.new() -> Network {
  claim result.coverage.is_empty() and every people in result.populations { people == 0 }

  Network { coverage: [], populations: [0; max_regions] }
}

// Adds a transmitter that reaches the given regions, and returns its number.
pub fn Network.add_transmitter(edit self, reached: Regions) -> Transmitter {
  claim result == old @coverage.size and @coverage == old @coverage + [reached]
  claim @populations == old @populations

  @coverage.push(reached)
  @coverage.size - 1
}

// Sets how many people an alert wakes in a region when it isn't a target.
pub fn Network.set_population(edit self, region: Region, people: Population) {
  claim @coverage == old @coverage
  claim every other: Region {
    @populations[other] == if other == region { people } else { (old @populations)[other] }
  }

  @populations[region] = people
}

// Picks transmitters that reach every target that can be reached, and wake as few people outside
// the targets as possible. Among such choices, it's one with the fewest outside regions.
//
// That can take exponential time, so a caller with a deadline should give `max_steps`. A plan
// that's cut short may wake more people than it has to, but all the claims below still hold.
pub fn Network.choose(self, targets: Regions, max_steps: Size? = none) -> Plan {
  claim cover.all_exist(@coverage, result.transmitters) and cover.is_rising(result.transmitters)

  // Every target that can be reached hears the alert, and exactly the others are reported.
  claim cover.covers(@coverage, result.transmitters, targets)
  claim every region: Region {
    result.unreachable.has(region) == (targets.has(region) and not is_reachable(@coverage, region))
  }

  // No target is left both unwarned and unreported.
  claim every region: Region {
    if targets.has(region) {
      hears(@coverage, result.transmitters, region) or result.unreachable.has(region)
    }
  }

  // No transmitter can be removed without uncovering a target.
  claim every id in result.transmitters { is_needed(@coverage, result.transmitters, targets, id) }

  // The outside regions are exactly those that hear the alert and aren't targets.
  claim every region: Region {
    result.outside.has(region)
      == (hears(@coverage, result.transmitters, region) and not targets.has(region))
  }

  found = search.lightest_spill(@coverage, targets, @weights(), max_steps)
  transmitters = cover.build(@coverage, targets, targets.union(found.spill))
  heard = cover.reach(@coverage, transmitters)
  outside = heard.difference(targets)
  Plan {
    transmitters,
    outside,
    outside_people: @people_in(outside),
    unreachable: targets.difference(heard),
    was_cut_short: found.was_cut_short,
  }
}

fn Network.people_in(self, set: Regions) -> Int { set.list().sum(region => @populations[region]) }

// One person outweighs any number of regions, so the count of regions only breaks ties.
fn Network.weights(self) -> search.Weights {
  arrays.map(@populations, people => people * (max_regions + 1) + 1)
}
