// Picks the transmitters for a warning: they reach every target region, and wake as few people
// outside it as possible.
//
// This file has the network itself. `choose`, `compare` and `update` each have their own, and
// terms/ defines the words that their claims use.

pub module

part choose, compare, update, additions, spares, terms/network

// This covers the other modules too. An importer's own such line can't use most of our claims, so
// rule a guard out by a type or a plain `require`. test/never_panics.sh checks that.
must not panic

import ./budget { Budget, default_max_steps }
import ./cover
import ./regions { max_regions }
import ./search
import ./terms/lists {
  all_exist, covers, hears, is_first_of_its_kind, is_needed, is_reachable, is_rising, reaches,
}
import ./weights { Weights, person_weight, weigh, weight_of }

pub type Region = regions.Region
pub type Regions = regions.Regions
pub type Transmitter = cover.Transmitter

// The limit, of about 281 trillion, keeps the total weight of 128 regions within an Int.
pub type Population = Int where 0 <= it < 1 << 48

pub type Network {
  // The regions that each transmitter reaches, which is none while it's out of service.
  pub readonly coverage: List<Regions>,
  // The regions that each transmitter reaches when it works.
  pub readonly full_coverage: List<Regions>,
  pub readonly out_of_service: Set<Transmitter>,
  // The people in each region, which is 0 until it's set.
  pub readonly populations: [Population; max_regions],
  // The regions whose population has been set, even if it was to 0.
  pub readonly counted: Regions,
}
  // A missing figure is never guessed.
  claim every region: Region { @counted.has(region) or @populations[region] == 0 }
  // A transmitter reaches nobody while it's out of service, and otherwise all that it was given.
  claim @full_coverage.size == @coverage.size and every id, reached in @coverage {
    reached == if @out_of_service.has(id) { Regions {} } else { @full_coverage[id] }
  }
  claim every id in @out_of_service { 0 <= id < @coverage.size }

pub data UnknownTransmitter { number: Int }

UnknownTransmitter is Shown {
  fn text(self) -> Text { "the network has no transmitter {@number}" }
}

pub fn Network.new() -> Network {
  claim result.coverage.is_empty() and every people in result.populations { people == 0 }
  claim result.counted.is_empty() and result.out_of_service.is_empty()

  Network {
    coverage: [],
    full_coverage: [],
    out_of_service: Set(),
    populations: [0; max_regions],
    counted: Regions {},
  }
}

// Adds a transmitter that reaches the given regions, and returns its number.
pub fn Network.add_transmitter(edit self, reached: Regions) -> Transmitter {
  claim result == old @coverage.size and @coverage == old @coverage + [reached]
  claim @full_coverage == old @full_coverage + [reached] and @out_of_service == old @out_of_service
  claim @populations == old @populations and @counted == old @counted

  @coverage.push(reached)
  @full_coverage.push(reached)
  @coverage.size - 1
}

// Marks a transmitter out of service, or back in. It keeps its number.
pub fn Network.set_in_service(edit self, id: Transmitter, is_working: Bool)
    fails UnknownTransmitter {
  claim fails == (id < 0 or id >= @coverage.size)
  claim if fails unknown { unknown.number == id and identical(self, old self) }
  claim @full_coverage == old @full_coverage
  claim @populations == old @populations and @counted == old @counted
  claim if succeeds {
    every other: Transmitter {
      @out_of_service.has(other)
        == if other == id { not is_working } else { (old @out_of_service).has(other) }
    }
  }

  @check_known([id])
  if is_working {
    _ = @out_of_service.swap_remove(id)
    @coverage[id] = @full_coverage[id]
  } else {
    @out_of_service.add(id)
    @coverage[id] = Regions {}
  }
}

// Replaces the regions that a transmitter reaches. It keeps its number, and stays in or out of
// service. Returns the regions that went dark: a plan could reach them before, and none can now.
pub fn Network.set_coverage(edit self, id: Transmitter, reached: Regions) -> Regions
    fails UnknownTransmitter {
  claim terminates
  claim fails == (id < 0 or id >= @coverage.size)
  claim if fails unknown { unknown.number == id and identical(self, old self) }
  claim @full_coverage.size == old @full_coverage.size and @out_of_service == old @out_of_service
  claim @populations == old @populations and @counted == old @counted
  claim if succeeds {
    every other, given in @full_coverage {
      given == if other == id { reached } else { (old @full_coverage)[other] }
    }
  }

  // Exactly the regions that lost their last working transmitter are reported.
  claim if succeeds {
    every region: Region {
      result.has(region)
        == (is_reachable(old @coverage, region) and not is_reachable(@coverage, region))
    }
  }

  @check_known([id])
  reached_before = @coverage[id]
  @full_coverage[id] = reached
  if not @out_of_service.has(id) { @coverage[id] = reached }
  cover.out_of_reach(@coverage, reached_before.difference(reached))
}

// Sets how many people an alert wakes in a region when it isn't a target.
pub fn Network.set_population(edit self, region: Region, people: Population) {
  claim @coverage == old @coverage
  claim @full_coverage == old @full_coverage and @out_of_service == old @out_of_service
  claim every other: Region {
    @populations[other] == if other == region { people } else { (old @populations)[other] }
  }

  claim every other: Region {
    @counted.has(other) == (other == region or (old @counted).has(other))
  }

  @populations[region] = people
  @counted = @counted.union(Regions.only(region))
}

fn Network.check_known(self, ids: [Transmitter]) fails UnknownTransmitter {
  claim succeeds == all_exist(@coverage, ids)

  if ids.first_where(id => id < 0 or id >= @coverage.size) is some(number) {
    fail UnknownTransmitter { number }
  }
}

fn Network.people_in(self, set: Regions) -> Int {
  claim result == @total_population(set)

  var people = 0
  for region in 0..max_regions {
    if set.has(region) { people += @populations[region] }
  }

  people
}

fn Network.weights(self) -> Weights {
  claim every set: Regions {
    weight_of(result, set) == @total_population(set) * person_weight + set.count()
  }

  var weights: Weights = [0; max_regions]
  for region, people in @populations { weights[region] = people * person_weight + 1 }
  weights
}

proof fn Network.counts_the_woken(self, targets: Regions, ids: [Transmitter], outside: Regions) {
  require every region: Region { outside.has(region) == @wakes(targets, ids, region) }
  claim @people_woken(targets, ids) == @total_population(outside)
  claim @regions_woken(targets, ids) == outside.count()
}
