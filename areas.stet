// Finds the areas that the needs fall into, so that each can be searched alone.
//
// Here an area is known by its outside regions. Each need's ways lie wholly inside it, or wholly
// outside. As the search spares regions, an area can fall into smaller ones.
part of search

// Returns the smallest areas that the needs fall into. Those with the fewest regions come first,
// since they're the likeliest to finish. Areas of one size go in the order of their last needs.
fn areas_of(needs: [Need]) -> List<Regions> {
  proved require are_open(needs)
  claim are_disjoint(result) and every area in result { is_area(area, needs) }
  claim are_undecided(result, needs)
  claim every need in needs {
    any area in result { area.has_all(need.regions()) }
  }

  sets = needs.map(need => need.regions())
  var areas = List<Regions>()
  for at, set in reverse sets {
    invariant are_disjoint(areas) and are_undecided(areas, needs)
    invariant every area in areas { cuts_none(area, sets) }

    // Each need that's been passed is in an area.
    invariant every done in sets[at..] {
      any area in areas { area.has_all(done) }
    }

    if not areas.any(area => area.has_all(set)) { areas.push(area_around(set, sets)) }
  }

  areas.reverse()
  areas.sort_by(area => area.count())
  areas
}

// Returns the smallest area that holds `start`. Each of the sets has one need's regions.
fn area_around(start: Regions, sets: [Regions]) -> Regions {
  claim result.has_all(start) and cuts_none(result, sets)
  claim start.union(union_of(sets)).has_all(result)
  claim every other: Regions {
    if cuts_none(other, sets) and not other.has_any(start) { not other.has_any(result) }
  }

  var area = start
  while sets.first_where(set => area.has_any(set) and not area.has_all(set)) is some(set) {
    decreases max_regions - area.count()
    invariant every other: Regions {
      if cuts_none(other, sets) and not other.has_any(start) { not other.has_any(area) }
    }

    proof has_fewer(area, area.union(set))
    area = area.union(set)
  }

  area
}

fn needs_in(needs: [Need], area: Regions) -> List<Need> {
  proved require are_open(needs) and is_area(area, needs)
  claim are_open(result) and are_needs_in(result, area, needs)

  needs.filter(need => area.has_all(need.regions()))
}

type Split { area: Regions, area_needs: List<Need>, other_needs: List<Need> }

// Sets one area's needs apart from the others, or returns none if they're all one area.
fn split(needs: [Need]) -> Split? {
  proved require are_open(needs) and not needs.is_empty()
  claim if result is some(parts) {
    are_open(parts.area_needs)
      and are_open(parts.other_needs)
      and undecided_count(parts.area_needs) < undecided_count(needs)
      and undecided_count(parts.other_needs) < undecided_count(needs)
  }

  // No answer is gained, and each answer falls into one for each side.
  claim if result is some(parts) {
    every spill: Regions {
      if meets_all(spill, parts.area_needs) and meets_all(spill, parts.other_needs) {
        meets_all(spill, needs)
      }
    }
  }

  claim if result is some(parts) {
    every spill: Regions {
      if meets_all(spill, needs) {
        meets_all(spill.intersection(parts.area), parts.area_needs)
          and meets_all(spill.difference(parts.area), parts.other_needs)
      }
    }
  }

  area = try smaller_side(needs.map(need => need.regions()))
  beyond = Regions.all().difference(area)
  area_needs = needs_in(needs, area)
  other_needs = needs_in(needs, beyond)
  prove every need in needs { area_needs.has(need) or not area.has_any(need.regions()) }
  prove every need in needs { other_needs.has(need) or not beyond.has_any(need.regions()) }
  prove every need in needs { area_needs.has(need) or other_needs.has(need) }

  proof side_stands_alone(needs, area_needs, area, beyond)
  proof side_stands_alone(needs, other_needs, beyond, area)
  prove every spill: Regions { spill.intersection(beyond) == spill.difference(area) }
  Split { area, area_needs, other_needs }
}

// Returns the area around the first set, or all of the others if they have fewer regions. The side
// that's split off is searched to its end, even where the other would turn out to be hopeless.
fn smaller_side(sets: [Regions]) -> Regions? {
  proved require not sets.is_empty() and every set in sets { not set.is_empty() }
  claim if result is some(area) {
    every set in sets { area.has_all(set) != (not area.has_any(set)) }
      and any set in sets { area.has_all(set) }
      and any set in sets { not area.has_all(set) }
  }

  // There's always a first set, but `sets[0]` would leave a guard, which an importer's `must not
  // panic` refuses.
  first = area_around(try sets.first(), sets)
  others = union_of(sets).difference(first)
  if others.is_empty() { return none }
  if first.count() <= others.count() { first } else { others }
}

// Returns the regions that any of the ways would wake.
fn Need.regions(self) -> Regions {
  claim every region: Region {
    result.has(region) == any way in @ways { way.has(region) }
  }

  union_of(@ways)
}

fn union_of(sets: [Regions]) -> Regions {
  claim every region: Region {
    result.has(region) == any set in sets { set.has(region) }
  }

  var all = Regions {}
  for set in sets { all = all.union(set) }

  all
}

// The claims are written in terms of these definitions.

// Whether the set lies wholly inside the area, or wholly outside it.
spec fn is_apart(set: Regions, area: Regions) -> Bool { area.has_all(set) or not area.has_any(set) }

// What `is_area` says of the needs, said of their regions.
spec fn cuts_none(area: Regions, sets: [Regions]) -> Bool {
  every set in sets { is_apart(set, area) }
}

spec fn is_area(area: Regions, needs: [Need]) -> Bool {
  opaque
  every need in needs { is_apart(need.regions(), area) }
}

spec fn are_disjoint(areas: [Regions]) -> Bool {
  every area in areas {
    every other in areas { other == area or not other.has_any(area) }
  }
}

// Whether some way would wake each region of each area.
spec fn are_undecided(areas: [Regions], needs: [Need]) -> Bool {
  every area in areas {
    every region: Region { is_undecided(needs, region) or not area.has(region) }
  }
}

// Whether these are the needs that lie inside the area, and the others lie outside it.
spec fn are_needs_in(area_needs: [Need], area: Regions, needs: [Need]) -> Bool {
  opaque
  every need in area_needs { needs.has(need) and area.has_all(need.regions()) }
    and every need in needs { area_needs.has(need) or not area.has_any(need.regions()) }
}

// One side of a split is smaller than the whole, and only cares about its own area.
proof fn side_stands_alone(needs: [Need], side: [Need], area: Regions, beyond: Regions) {
  require are_open(needs) and not area.has_any(beyond)
  require are_needs_in(side, area, needs)
  require any need in needs { beyond.has_all(need.regions()) }
  claim are_open(side) and undecided_count(side) < undecided_count(needs)
  claim every spill: Regions {
    if meets_all(spill, needs) { meets_all(spill.intersection(area), side) }
  }

  prove every need in side { needs.has(need) and area.has_all(need.regions()) }
  prove is_within(side, needs)

  narrows(needs, side, beyond)
}

// An area's needs only care about its own regions.
proof fn only_its_area_matters(needs: [Need], area: Regions, area_needs: [Need], spill: Regions) {
  require are_needs_in(area_needs, area, needs)
    and (meets_all(spill, needs) or meets_all(spill, area_needs))
  claim meets_all(spill.intersection(area), area_needs)

  prove every need in area_needs { needs.has(need) and area.has_all(need.regions()) }
}

// Any answer for an area's needs can stand in for another's part in that area.
proof fn stands_in(
  needs: [Need],
  area: Regions,
  area_needs: [Need],
  spill: Regions,
  found: Regions,
) {
  require are_needs_in(area_needs, area, needs)
    and meets_all(spill, needs)
    and meets_all(found, area_needs)
  claim meets_all(spill.difference(area).union(found), needs)

  prove every need in needs {
    has_way(found, need.ways) or has_way(spill.difference(area), need.ways)
  }
}

// An answer still has no region to spare after its part in one area is swapped for another that has
// none.
proof fn stays_just_enough(
  needs: [Need],
  area: Regions,
  area_needs: [Need],
  before: Regions,
  found: Regions,
) {
  require are_needs_in(area_needs, area, needs)
  require just_meets_all(before, needs) and just_meets_all(found, area_needs)

  spec after = before.difference(area).union(found)
  claim area.has_all(found) and just_meets_all(after, needs)

  only_its_area_matters(needs, area, area_needs, found)
  prove found.intersection(area).has_all(found)
  stands_in(needs, area, area_needs, before, found)
  prove every part: Regions {
    if after.has_all(part) and meets_all(part, needs) { part.has_all(after) }
  } by {
    prove found.has_all(part.intersection(area))
    prove before.has_all(part.difference(area).union(before.intersection(area)))
  }
}

// No way has a free region, so no area does. That keeps an update's second search out of the
// regions that its first one woke.
proof fn areas_avoid_free_regions(areas: [Regions], needs: [Need], free: Regions) {
  require are_undecided(areas, needs) and is_decided(needs, free)
  claim every area in areas { not area.has_any(free) }
}
