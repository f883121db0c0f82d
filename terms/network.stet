// Defines the terms that the public claims use of a network. Those that only need its coverage are
// in lists.stet.
part of coverage

// Whom a list of transmitters wakes.

pub spec fn Network.total_population(self, set: Regions) -> Int {
  range_list(0, max_regions).sum(region => if set.has(region) { @populations[region] } else { 0 })
}

pub spec fn Network.wakes(self, targets: Regions, ids: [Transmitter], region: Region) -> Bool {
  hears(@coverage, ids, region) and not targets.has(region)
}

pub spec fn Network.people_woken(self, targets: Regions, ids: [Transmitter]) -> Int {
  range_list(0, max_regions)
    .sum(region => if @wakes(targets, ids, region) { @populations[region] } else { 0 })
}

pub spec fn Network.regions_woken(self, targets: Regions, ids: [Transmitter]) -> Int {
  range_list(0, max_regions).count(region => @wakes(targets, ids, region))
}

// Whether the list reaches no outside region beyond the set.
pub spec fn Network.wakes_only(self, targets: Regions, ids: [Transmitter], set: Regions) -> Bool {
  every region: Region { set.has(region) or not @wakes(targets, ids, region) }
}

// Whether one list reaches only some of another's outside regions, and no more.
pub spec fn Network.wakes_just_part(
  self,
  targets: Regions,
  ids: [Transmitter],
  others: [Transmitter],
) -> Bool {
  every region: Region {
    @wakes(targets, others, region) or not @wakes(targets, ids, region)
  }
    and any region: Region {
      @wakes(targets, others, region) and not @wakes(targets, ids, region)
    }
}

// Whether one list wakes fewer people outside the targets than another, or as many in fewer
// regions.
pub spec fn Network.wakes_fewer(
  self,
  targets: Regions,
  ids: [Transmitter],
  others: [Transmitter],
) -> Bool {
  people = @people_woken(targets, ids)
  other_people = @people_woken(targets, others)
  people < other_people
    or (people == other_people and @regions_woken(targets, ids) < @regions_woken(targets, others))
}

// Whether a set has fewer people than another, or as many in no more regions.
pub spec fn Network.is_no_worse(self, set: Regions, other: Regions) -> Bool {
  @total_population(set) < @total_population(other)
    or (@total_population(set) == @total_population(other) and set.count() <= other.count())
}

// What a plan reports.

// Whether all that a plan says of the regions is true of its transmitters: which are woken outside,
// their people, which of them have no figure, and which targets are unreachable or cut off.
pub spec fn Network.is_accurate(self, targets: Regions, plan: Plan) -> Bool {
  plan.outside_people == @total_population(plan.outside) and every region: Region {
    plan.outside.has(region) == @wakes(targets, plan.transmitters, region)
      and plan.uncounted.has(region) == (plan.outside.has(region) and not @counted.has(region))
      and plan.unreachable.has(region)
        == (targets.has(region) and not is_reachable(@coverage, region))
      and plan.cut_off.has(region) == @is_cut_off(targets, region)
  }
}

// Whether it's a target that only transmitters that are out of service would reach.
pub spec fn Network.is_cut_off(self, targets: Regions, region: Region) -> Bool {
  targets.has(region)
    and not is_reachable(@coverage, region)
    and is_reachable(@full_coverage, region)
}

// Who has heard a live warning, and who is waiting for it.

pub spec fn Network.has_heard(
  self,
  airing: [Transmitter],
  heard_earlier: Regions,
  region: Region,
) -> Bool {
  heard_earlier.has(region) or hears(@full_coverage, airing, region)
}

pub spec fn Network.is_waiting(
  self,
  targets: Regions,
  airing: [Transmitter],
  region: Region,
) -> Bool {
  targets.has(region) and is_reachable(@coverage, region) and not hears(@coverage, airing, region)
}

pub spec fn Network.covers_waiting(
  self,
  targets: Regions,
  airing: [Transmitter],
  ids: [Transmitter],
) -> Bool {
  every region: Region {
    if @is_waiting(targets, airing, region) { hears(@coverage, ids, region) }
  }
}

// Whether some waiting target hears this transmitter, and none of the others.
pub spec fn Network.is_waited_for(
  self,
  targets: Regions,
  airing: [Transmitter],
  ids: [Transmitter],
  id: Transmitter,
) -> Bool {
  any region: Region {
    @is_waiting(targets, airing, region)
      and reaches(@coverage, id, region)
      and every other in ids { other == id or not reaches(@coverage, other, region) }
  }
}

// Which of an update's spare transmitters go first.

// Whether one transmitter reaches more people outside the targets than another, or else more
// outside regions, or else has the higher number.
pub spec fn Network.is_louder(self, targets: Regions, id: Transmitter, other: Transmitter) -> Bool {
  @wakes_fewer(targets, [other], [id]) or (not @wakes_fewer(targets, [id], [other]) and id > other)
}

pub spec fn Network.quieter(
  self,
  targets: Regions,
  ids: [Transmitter],
  id: Transmitter,
) -> [Transmitter] {
  ids.filter(other => @is_louder(targets, id, other))
}

// Whether each listed transmitter that's kept would be needed even with all the quieter ones on.
pub spec fn Network.keeps_the_quietest(
  self,
  targets: Regions,
  airing: [Transmitter],
  kept: [Transmitter],
) -> Bool {
  opaque
  every id in kept {
    if airing.has(id) {
      is_needed(@coverage, kept + @quieter(targets, airing, id), targets, id)
    }
  }
}
