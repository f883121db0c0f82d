// Defines the terms that the public claims use of a list of transmitters.
//
// In each of them, `coverage` has the regions that each transmitter reaches.
import ../cover { Transmitter }
import ../regions { Region, Regions }

pub spec fn all_exist(coverage: [Regions], ids: [Transmitter]) -> Bool {
  every id in ids { 0 <= id < coverage.size }
}

pub spec fn is_rising(ids: [Transmitter]) -> Bool {
  every at in 1..ids.size { ids[at - 1] < ids[at] }
}

pub spec fn reaches(coverage: [Regions], id: Transmitter, region: Region) -> Bool {
  0 <= id < coverage.size and coverage[id].has(region)
}

pub spec fn hears(coverage: [Regions], ids: [Transmitter], region: Region) -> Bool {
  any id in ids { reaches(coverage, id, region) }
}

pub spec fn is_reachable(coverage: [Regions], region: Region) -> Bool {
  any reached in coverage { reached.has(region) }
}

pub spec fn covers(coverage: [Regions], ids: [Transmitter], targets: Regions) -> Bool {
  every region: Region {
    if targets.has(region) and is_reachable(coverage, region) { hears(coverage, ids, region) }
  }
}

// Whether some target hears this transmitter, and none of the others.
pub spec fn is_needed(
  coverage: [Regions],
  ids: [Transmitter],
  targets: Regions,
  id: Transmitter,
) -> Bool {
  any region: Region {
    targets.has(region)
      and reaches(coverage, id, region)
      and every other in ids { other == id or not reaches(coverage, other, region) }
  }
}

// Whether no earlier transmitter has the same coverage.
pub spec fn is_first_of_its_kind(coverage: [Regions], id: Transmitter) -> Bool {
  0 <= id < coverage.size and every earlier in 0..id { coverage[earlier] != coverage[id] }
}
