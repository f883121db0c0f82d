// Finds needs that share no region with the others, so that the search can settle them alone.
part of search

// The ways of `group` only wake regions in `area`, and those of `rest` only wake others.
type Split { area: Regions, group: List<Need>, rest: List<Need> }

// Returns none if the needs are all linked.
fn split(needs: [Need]) -> Split? {
  proved require are_open(needs) and not needs.is_empty()
  claim if result is some(parts) {
    are_open(parts.group)
      and are_open(parts.rest)
      and undecided_count(parts.group) < undecided_count(needs)
      and undecided_count(parts.rest) < undecided_count(needs)
  }

  // No answer is gained, and each answer falls into one for each side.
  claim if result is some(parts) {
    every spill: Regions {
      if meets_all(spill, parts.group) and meets_all(spill, parts.rest) { meets_all(spill, needs) }
    }
  }

  claim if result is some(parts) {
    every spill: Regions {
      if meets_all(spill, needs) {
        meets_all(spill.intersection(parts.area), parts.group)
          and meets_all(spill.difference(parts.area), parts.rest)
      }
    }
  }

  area = try separate_area(needs.map(need => need.regions()))
  group = needs.filter(need => area.has_all(need.regions()))
  rest = needs.filter(need => not area.has_all(need.regions()))
  spec beyond = Regions { mask: u128.max_value }.difference(area)
  prove every region: Region { beyond.has(region) == not area.has(region) }
  prove every need in needs {
    area.has_all(need.regions()) or not area.has_any(need.regions())
  }

  prove every need in rest { beyond.has_all(need.regions()) }
  proof keeps_to(needs, group, area, beyond)
  proof keeps_to(needs, rest, beyond, area)
  prove every spill: Regions { spill.intersection(beyond) == spill.difference(area) }
  Split { area, group, rest }
}

// Returns an area that holds some of the sets and doesn't touch the others. It's the smaller side,
// since a group is searched to its end, even where the rest would turn out to be hopeless.
fn separate_area(sets: [Regions]) -> Regions? {
  proved require not sets.is_empty() and every set in sets { not set.is_empty() }
  claim if result is some(area) {
    every set in sets { area.has_all(set) != (not area.has_any(set)) }
      and any set in sets { area.has_all(set) }
      and any set in sets { not area.has_all(set) }
  }

  var linked = try sets.first()
  while sets.first_where(set => linked.has_any(set) and not linked.has_all(set)) is some(set) {
    decreases max_regions - linked.count()
    invariant linked.has_all(sets[0])

    proof has_fewer(linked, linked.union(set))
    linked = linked.union(set)
  }

  others = union_of(sets).difference(linked)
  if others.is_empty() { return none }
  if linked.count() <= others.count() { linked } else { others }
}

// Returns the regions that any of the ways would wake.
fn Need.regions(self) -> Regions {
  claim every region: Region {
    result.has(region) == any way in @ways { way.has(region) }
  }

  union_of(@ways)
}

fn union_of(sets: [Regions]) -> Regions {
  claim every region: Region {
    result.has(region) == any set in sets { set.has(region) }
  }

  var all = Regions {}
  for set in sets { all = all.union(set) }

  all
}

// One side of a split is smaller than the whole, and only cares about its own area.
proof fn keeps_to(needs: [Need], side: [Need], area: Regions, beyond: Regions) {
  require are_open(needs) and not area.has_any(beyond)
  require every need in side { needs.has(need) and area.has_all(need.regions()) }
  require any need in needs { beyond.has_all(need.regions()) }
  claim are_open(side) and undecided_count(side) < undecided_count(needs)
  claim every spill: Regions {
    if meets_all(spill, needs) { meets_all(spill.intersection(area), side) }
  }

  prove is_within(side, needs)

  narrows(needs, side, beyond)
}
