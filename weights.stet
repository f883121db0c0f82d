// What it costs to wake a region, or a set of them.
import ./regions { Region, Regions, max_regions }

// A region itself weighs 1. So one person outweighs all the regions, whose count only breaks ties.
pub const person_weight = max_regions + 1

// This is enough for the largest population, and keeps the total of 128 regions within an Int.
const max_weight = person_weight << 48
pub const max_total_weight = max_regions * max_weight

pub type Weight = Int where 0 <= it <= max_weight
pub type Weights = [Weight; max_regions]
pub type TotalWeight = Int where 0 <= it <= max_total_weight

pub fn weigh(weights: Weights, set: Regions) -> TotalWeight {
  claim result == weight_of(weights, set)

  var total = 0, rest = set
  while rest.pop_first() is some(region) {
    decreases rest.count()
    invariant total + weight_of(weights, rest) == weight_of(weights, set)

    total += weights[region]
  }

  total
}

// Returns the weight of the set's lightest region.
pub fn least_weight(weights: Weights, set: Regions) -> Weight {
  claim every region: Region {
    if set.has(region) { result <= weights[region] }
  }

  claim set.is_empty() or any region: Region { set.has(region) and result == weights[region] }

  var least = max_weight, rest = set
  while rest.pop_first() is some(region) {
    decreases rest.count()
    invariant set.has_all(rest)
    invariant every done: Region {
      if set.has(done) and not rest.has(done) { least <= weights[done] }
    }

    least = min(least, weights[region])
  }

  least
}

pub spec fn weight_of(weights: Weights, set: Regions) -> Int {
  claim 0 <= result <= max_total_weight

  proof sum_bounds(
    range_list(0, max_regions),
    region => if set.has(region) { weights[region] } else { 0 },
    0,
    max_weight,
  )

  range_list(0, max_regions).sum(region => if set.has(region) { weights[region] } else { 0 })
}

pub proof fn more_weighs_more(weights: Weights, set: Regions, part: Regions) {
  require set.has_all(part)
  claim weight_of(weights, part) <= weight_of(weights, set)
}

// A toll that comes off every gate's weight comes off any set that has a gate.
pub proof fn pays_toll(before: Weights, after: Weights, gate: Region, toll: Int, set: Regions) {
  require every region: Region { after[region] <= before[region] }
  require set.has(gate) and after[gate] == before[gate] - toll
  claim weight_of(after, set) + toll <= weight_of(before, set)

  takes_out(before, set, gate)
  takes_out(after, set, gate)
}

proof fn takes_out(weights: Weights, set: Regions, region: Region) {
  require set.has(region)

  spec rest = set.difference(Regions.only(region))
  claim weight_of(weights, set) == weight_of(weights, rest) + weights[region]

  sum_differs_at(
    range_list(0, max_regions),
    region,
    each => if set.has(each) { weights[each] } else { 0 },
    each => if rest.has(each) { weights[each] } else { 0 },
  )
}

pub proof fn weighs_part_and_rest(weights: Weights, set: Regions, part: Regions) {
  require set.has_all(part)
  claim weight_of(weights, set)
    == weight_of(weights, part) + weight_of(weights, set.difference(part))
}

pub proof fn weighs_inside_and_beyond(weights: Weights, set: Regions, area: Regions) {
  claim weight_of(weights, set)
    == weight_of(weights, set.intersection(area)) + weight_of(weights, set.difference(area))
}

pub proof fn union_weighs_no_more(weights: Weights, set: Regions, other: Regions) {
  claim weight_of(weights, set.union(other)) <= weight_of(weights, set) + weight_of(weights, other)
}
