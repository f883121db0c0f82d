// Finds the lightest set of outside regions that the alert has to be allowed into.
//
// This is red-blue set cover, which is NP-hard, and it's solved by branch and bound. Each step
// takes an outside region, and tries both waking it and sparing it. So the search is at most 128
// levels deep, however many transmitters there are.
import u128
import ./regions { Regions, max_regions }

// What it costs to wake each region. Every weight is positive.
pub type Weights = [Int; max_regions]

// The ways to reach one target. Each is the set of outside regions that a transmitter would wake,
// less those that are already woken. A need is met as soon as one of its ways is empty.
type Need { ways: List<Regions> }

type Search { weights: Weights, best: Regions, best_weight: Int }

// Every target that can be reached has a transmitter that wakes nothing outside the result.
pub fn lightest_spill(coverage: [Regions], targets: Regions, weights: Weights) -> Regions {
  everything = Regions { mask: u128.max_value }.difference(targets)
  var search = Search { weights, best: everything, best_weight: weigh(weights, everything) }
  search.explore(needs_of(coverage, targets), Regions {})
  search.best
}

// Leaves out the targets that can't be reached, and those that can be reached for nothing.
fn needs_of(coverage: [Regions], targets: Regions) -> List<Need> {
  var needs = List<Need>()
  for target in targets.list() {
    ways = coverage.filter(reached => reached.has(target)).map(way => way.difference(targets))
    if not ways.is_empty() and not ways.any(way => way.is_empty()) { needs.push(Need { ways }) }
  }

  needs
}

// Looks for a way to meet the needs that weighs less, along with `woken`, than the best so far.
fn Search.explore(edit self, needs: [Need], woken: Regions) {
  spent = weigh(@weights, woken)
  if spent >= @best_weight { return }

  tightest = needs.min_by(need => need.ways.size) else {
    (@best, @best_weight) = (woken, spent)
    return
  }

  region = Regions.only(tightest.ways[0].first() else panic("a need that's met was kept"))
  @explore(after_waking(needs, region), woken.union(region))
  if after_sparing(needs, region) is some(rest) { @explore(rest, woken) }
}

fn after_waking(needs: [Need], woken: Regions) -> List<Need> {
  var rest = List<Need>()
  for need in needs {
    if need.ways.any(way => woken.has_all(way)) { continue }
    rest.push(Need { ways: need.ways.map(way => way.difference(woken)) })
  }

  rest
}

// Returns none if that leaves a target with no way to be reached.
fn after_sparing(needs: [Need], spared: Regions) -> List<Need>? {
  var rest = List<Need>()
  for need in needs {
    ways = need.ways.filter(way => not way.has_any(spared))
    if ways.is_empty() { return none }
    rest.push(Need { ways })
  }

  rest
}

fn weigh(weights: Weights, set: Regions) -> Int { set.list().sum(region => weights[region]) }
