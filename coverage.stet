// Picks the transmitters for a warning: they reach every target region, and wake as few people
// outside it as possible.

pub module

import ./cover { hears, is_needed, is_reachable }
import ./regions { max_regions }
import ./search

pub type Region = regions.Region
pub type Regions = regions.Regions
pub type Transmitter = cover.Transmitter

// The transmitters, and the regions that each of them reaches.
pub type Network { pub readonly coverage: List<Regions> }

pub data Plan {
  // The transmitters to switch on, in rising order.
  transmitters: List<Transmitter>,
  // The regions that will hear the alert, though they aren't targets.
  outside: Regions,
  // The targets that no transmitter reaches. They have to be warned some other way.
  unreachable: Regions,
}

pub fn Network.new() -> Network {
  claim result.coverage.is_empty()

  Network { coverage: [] }
}

// Adds a transmitter that reaches the given regions, and returns its number.
pub fn Network.add_transmitter(edit self, reached: Regions) -> Transmitter {
  claim result == old @coverage.size and @coverage == old @coverage + [reached]

  @coverage.push(reached)
  @coverage.size - 1
}

// Picks transmitters that reach every target that can be reached, and as few other regions as
// possible.
pub fn Network.choose(self, targets: Regions) -> Plan {
  claim cover.all_exist(@coverage, result.transmitters) and cover.is_rising(result.transmitters)

  // Every target that can be reached hears the alert, and exactly the others are reported.
  claim cover.covers(@coverage, result.transmitters, targets)
  claim every region: Region {
    result.unreachable.has(region) == (targets.has(region) and not is_reachable(@coverage, region))
  }

  // No target is left both unwarned and unreported.
  claim every region: Region {
    if targets.has(region) {
      hears(@coverage, result.transmitters, region) or result.unreachable.has(region)
    }
  }

  // No transmitter can be removed without uncovering a target.
  claim every id in result.transmitters { is_needed(@coverage, result.transmitters, targets, id) }

  // The outside regions are exactly those that hear the alert and aren't targets.
  claim every region: Region {
    result.outside.has(region)
      == (hears(@coverage, result.transmitters, region) and not targets.has(region))
  }

  spill = search.lightest_spill(@coverage, targets, [1; max_regions])
  transmitters = cover.build(@coverage, targets, targets.union(spill))
  heard = cover.reach(@coverage, transmitters)
  Plan { transmitters, outside: heard.difference(targets), unreachable: targets.difference(heard) }
}
