// Finds the areas that the needs fall into, so that each can be searched alone.
//
// Here an area is known by its outside regions. Each need's ways lie wholly inside it, or wholly
// outside.
part of search

// Returns the smallest areas that the needs fall into. Those with the fewest regions come first,
// since they're the likeliest to finish.
fn areas_of(needs: [Need]) -> List<Regions> {
  claim are_disjoint(result) and every area in result { is_area(area, needs) }
  claim are_undecided(result, needs)
  claim every need in needs {
    any area in result { area.has_all(need.regions()) }
  }

  var areas = List<Regions>()
  for at, need in needs {
    invariant are_disjoint(areas) and are_undecided(areas, needs)
    invariant every done in needs[..at] {
      any area in areas { area.has_all(done.regions()) }
    }

    areas = joined(areas, need.regions())
  }

  areas.sorted_by(area => area.count())
}

// Makes one area of the set and all the areas that it touches.
fn joined(areas: [Regions], set: Regions) -> List<Regions> {
  proved require are_disjoint(areas)
  claim are_disjoint(result) and any area in result { area.has_all(set) }
  claim every part in areas {
    any area in result { area.has_all(part) }
  }

  claim every area in result {
    every region: Region {
      if area.has(region) {
        set.has(region) or any part in areas { part.has(region) }
      }
    }
  }

  var others = areas.filter(area => not area.has_any(set))
  touched = areas.filter(area => area.has_any(set))
  linked = union_of(touched).union(set)

  // These steps keep an importer's proof short.
  prove every part in touched { linked.has_all(part) and areas.has(part) }
  prove every part in areas { others.has(part) or linked.has_all(part) }
  prove every other in others { areas.has(other) and not other.has_any(linked) }
  others.push(linked)
  others
}

fn needs_in(needs: [Need], area: Regions) -> List<Need> {
  proved require are_open(needs) and is_area(area, needs)
  claim are_open(result) and is_group(result, area, needs)

  needs.filter(need => area.has_all(need.regions()))
}

// The ways of `group` only wake regions in `area`, and those of `rest` only wake others.
type Split { area: Regions, group: List<Need>, rest: List<Need> }

// Returns none if the needs are all linked.
fn split(needs: [Need]) -> Split? {
  proved require are_open(needs) and not needs.is_empty()
  claim if result is some(parts) {
    are_open(parts.group)
      and are_open(parts.rest)
      and undecided_count(parts.group) < undecided_count(needs)
      and undecided_count(parts.rest) < undecided_count(needs)
  }

  // No answer is gained, and each answer falls into one for each side.
  claim if result is some(parts) {
    every spill: Regions {
      if meets_all(spill, parts.group) and meets_all(spill, parts.rest) { meets_all(spill, needs) }
    }
  }

  claim if result is some(parts) {
    every spill: Regions {
      if meets_all(spill, needs) {
        meets_all(spill.intersection(parts.area), parts.group)
          and meets_all(spill.difference(parts.area), parts.rest)
      }
    }
  }

  area = try separate_area(needs.map(need => need.regions()))
  group = needs.filter(need => area.has_all(need.regions()))
  rest = needs.filter(need => not area.has_all(need.regions()))
  spec beyond = Regions { mask: u128.max_value }.difference(area)
  prove every region: Region { beyond.has(region) == not area.has(region) }
  prove every need in needs {
    area.has_all(need.regions()) or not area.has_any(need.regions())
  }

  prove every need in rest { beyond.has_all(need.regions()) }
  proof keeps_to(needs, group, area, beyond)
  proof keeps_to(needs, rest, beyond, area)
  prove every spill: Regions { spill.intersection(beyond) == spill.difference(area) }
  Split { area, group, rest }
}

// Returns an area that holds some of the sets and doesn't touch the others. It's the smaller side,
// since a group is searched to its end, even where the rest would turn out to be hopeless.
fn separate_area(sets: [Regions]) -> Regions? {
  proved require not sets.is_empty() and every set in sets { not set.is_empty() }
  claim if result is some(area) {
    every set in sets { area.has_all(set) != (not area.has_any(set)) }
      and any set in sets { area.has_all(set) }
      and any set in sets { not area.has_all(set) }
  }

  var linked = try sets.first()
  while sets.first_where(set => linked.has_any(set) and not linked.has_all(set)) is some(set) {
    decreases max_regions - linked.count()
    invariant linked.has_all(sets[0])

    proof has_fewer(linked, linked.union(set))
    linked = linked.union(set)
  }

  others = union_of(sets).difference(linked)
  if others.is_empty() { return none }
  if linked.count() <= others.count() { linked } else { others }
}

// Returns the regions that any of the ways would wake.
fn Need.regions(self) -> Regions {
  claim every region: Region {
    result.has(region) == any way in @ways { way.has(region) }
  }

  union_of(@ways)
}

fn union_of(sets: [Regions]) -> Regions {
  claim every region: Region {
    result.has(region) == any set in sets { set.has(region) }
  }

  var all = Regions {}
  for set in sets { all = all.union(set) }

  all
}

// The claims are written in terms of these definitions.

// Whether the set lies wholly inside the area, or wholly outside it.
spec fn is_apart(set: Regions, area: Regions) -> Bool { area.has_all(set) or not area.has_any(set) }

spec fn is_area(area: Regions, needs: [Need]) -> Bool {
  opaque
  every need in needs { is_apart(need.regions(), area) }
}

spec fn are_disjoint(areas: [Regions]) -> Bool {
  every area in areas {
    every other in areas { other == area or not other.has_any(area) }
  }
}

spec fn are_undecided(areas: [Regions], needs: [Need]) -> Bool {
  every area in areas {
    every region: Region { is_undecided(needs, region) or not area.has(region) }
  }
}

// Whether the group has the needs that lie inside the area, and the rest lie outside it.
spec fn is_group(group: [Need], area: Regions, needs: [Need]) -> Bool {
  opaque
  every need in group { needs.has(need) and area.has_all(need.regions()) }
    and every need in needs { group.has(need) or not area.has_any(need.regions()) }
}

// One side of a split is smaller than the whole, and only cares about its own area.
proof fn keeps_to(needs: [Need], side: [Need], area: Regions, beyond: Regions) {
  require are_open(needs) and not area.has_any(beyond)
  require every need in side { needs.has(need) and area.has_all(need.regions()) }
  require any need in needs { beyond.has_all(need.regions()) }
  claim are_open(side) and undecided_count(side) < undecided_count(needs)
  claim every spill: Regions {
    if meets_all(spill, needs) { meets_all(spill.intersection(area), side) }
  }

  prove is_within(side, needs)

  narrows(needs, side, beyond)
}

// A group only cares about its own area.
proof fn meets_group(needs: [Need], area: Regions, group: [Need], spill: Regions) {
  require is_group(group, area, needs) and (meets_all(spill, needs) or meets_all(spill, group))
  claim meets_all(spill.intersection(area), group)

  prove every need in group { needs.has(need) and area.has_all(need.regions()) }
}

// Any answer for the group can stand in for another's part in the area.
proof fn stands_in(needs: [Need], area: Regions, group: [Need], spill: Regions, found: Regions) {
  require is_group(group, area, needs) and meets_all(spill, needs) and meets_all(found, group)
  claim meets_all(spill.difference(area).union(found), needs)

  prove every need in needs {
    has_way(found, need.ways) or has_way(spill.difference(area), need.ways)
  }
}

proof fn stays_just_enough(
  needs: [Need],
  area: Regions,
  group: [Need],
  before: Regions,
  found: Regions,
) {
  require is_group(group, area, needs)
  require is_just_enough(before, needs) and is_just_enough(found, group)

  spec after = before.difference(area).union(found)
  claim area.has_all(found) and is_just_enough(after, needs)

  meets_group(needs, area, group, found)
  prove found.intersection(area).has_all(found)
  stands_in(needs, area, group, before, found)
  prove every part: Regions {
    if after.has_all(part) and meets_all(part, needs) { part.has_all(after) }
  } by {
    prove found.has_all(part.intersection(area))
    prove before.has_all(part.difference(area).union(before.intersection(area)))
  }
}

proof fn leave_out(areas: [Regions], needs: [Need], free: Regions) {
  require are_undecided(areas, needs) and is_decided(needs, free)
  claim every area in areas { not area.has_any(free) }
}
