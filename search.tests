// Runs the search by hand, for these tests and for those of limit.tests.
import ./coverage { Network }

// Searches one area of a network that has no populations.
fn search_by_hand(needs: [Need], area: Regions, edit budget: Budget) -> Regions {
  area_needs = needs.filter(need => area.has_any(need.regions()))
  var search = Search.new(area_needs, area, start: area, [1; max_regions])
  search.explore(area_needs, Regions {}, edit budget, levels_left: max_regions)
  search.best
}

pub fn steps_to_finish(network: Network, targets: Regions) -> Size {
  plenty = 1_000_000
  needs = needs_of(network.coverage, targets, free: targets)
  var budget = Budget.new(plenty)
  for area in areas_of(needs) { _ = search_by_hand(needs, area, edit budget) }
  plenty - (budget.steps_left else panic("it has a limit"))
}

// Searches all of the regions at once.
pub fn best_by_hand(network: Network, targets: Regions, max_steps: Size) -> Regions {
  needs = needs_of(network.coverage, targets, free: targets)
  var budget = Budget.new(max_steps)
  search_by_hand(needs, Regions.all(), edit budget)
}

test "a free region costs nothing, though it isn't a target" {
  coverage = [Regions.of([0, 7]), Regions.of([0, 8, 9, 10])]
  free = Regions.of([0, 8, 9, 10])
  var budget = Budget.new(max_steps: none)
  expect lightest_spill(coverage, Regions.of([0]), free, [1; max_regions], edit budget).is_empty()
}

test "with no steps, the heaviest of the allowed regions is spared" {
  coverage = [Regions.of([0, 1, 7]), Regions.of([0, 1, 8]), Regions.of([0, 1, 9])]
  targets = Regions.of([0, 1])
  (heavy, light) = each((7, 8), (8, 7))
  var weights: Weights = [1; max_regions]
  weights[heavy] = 2
  allowed = Regions.of([0, 1, 6, 7, 8])
  var budget = Budget.new(max_steps: 0)
  spill = lightest_spill_within(coverage, targets, free: targets, allowed, weights, edit budget)
  expect spill.list() == [light] and budget.was_turn_stopped and budget.was_cut_short
}

// The order decides which area gets the steps when there aren't enough for all.
test "smaller areas come first, and those of one size go by their last needs" {
  ways: List<List<Region>> = [[10], [20, 21], [30, 31, 32], [11], [40], [10, 11]]
  needs = ways.map(way => Need { ways: [Regions.of(way)] })
  expect areas_of(needs).map(area => area.list()) == [[40], [20, 21], [10, 11], [30, 31, 32]]
}
