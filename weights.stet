// What it costs to wake a region, or a set of them.
import ./regions { Region, Regions, max_regions }

// This is enough for the largest population, and keeps the total of 128 regions within an Int.
const max_weight = (max_regions + 1) << 48

pub type Weight = Int where 0 <= it <= max_weight
pub type Weights = [Weight; max_regions]
pub type TotalWeight = Int where 0 <= it <= max_regions * max_weight

pub fn weigh(weights: Weights, set: Regions) -> TotalWeight {
  claim result == weight_of(weights, set)

  var total = 0, rest = set
  while rest.pop_first() is some(region) {
    invariant total + weight_of(weights, rest) == weight_of(weights, set)

    total += weights[region]
  }

  total
}

pub spec fn weight_of(weights: Weights, set: Regions) -> Int {
  claim 0 <= result <= max_regions * max_weight

  proof sum_bounds(
    range_list(0, max_regions),
    region => if set.has(region) { weights[region] } else { 0 },
    0,
    max_weight,
  )

  range_list(0, max_regions).sum(region => if set.has(region) { weights[region] } else { 0 })
}
