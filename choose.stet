// Plans a warning from scratch.
part of coverage

pub data Plan {
  // The transmitters to switch on, in rising order.
  transmitters: List<Transmitter>,
  // The regions that will hear the alert, though they aren't targets.
  outside: Regions,
  // The people in those regions. It's only a lower bound unless `uncounted` is empty.
  outside_people: Int,
  // The outside regions whose population was never set. Each of them counts as nobody.
  uncounted: Regions,
  // The targets that no working transmitter reaches. They have to be warned some other way.
  unreachable: Regions,
  // Those of them that a transmitter would reach if it weren't out of service.
  cut_off: Regions,
  // Whether the search stopped at `max_steps`, so that another choice might wake fewer people.
  was_cut_short: Bool,
}

// Picks transmitters that reach every target that can be reached, and wake as few people outside
// the targets as possible. Among such choices, it's one with the fewest outside regions.
//
// That can take exponential time, so the search stops after `max_steps`, which is 100,000 if it's
// left out. Pass `none` for no limit. A plan that's cut short may wake more people than it has to,
// but the other claims below still hold.
pub fn Network.choose(self, targets: Regions, max_steps: Size? = default_max_steps) -> Plan {
  claim terminates

  // Every target that can be reached hears the alert, and all that the plan reports is exact.
  claim all_exist(@coverage, result.transmitters)
    and is_rising(result.transmitters)
    and covers(@coverage, result.transmitters, targets)
    and @is_accurate(targets, result)

  // No transmitter can be removed without uncovering a target, and none is out of service.
  claim every id in result.transmitters {
    is_needed(@coverage, result.transmitters, targets, id) and not @out_of_service.has(id)
  }

  // No target is left both unwarned and unreported.
  claim every region: Region {
    if targets.has(region) {
      hears(@coverage, result.transmitters, region) or result.unreachable.has(region)
    }
  }

  // No other list that reaches those targets wakes fewer people, or as many in fewer regions.
  claim if not result.was_cut_short {
    every rival: List<Transmitter> {
      if all_exist(@coverage, rival) and covers(@coverage, rival, targets) {
        not @wakes_fewer(targets, rival, result.transmitters)
      }
    }
  }

  // A step is one call of `prune`. The search keeps to the limit, and is only cut short there, so
  // never if there's none.
  claim if max_steps is some(limit) { search.Search.prune.calls.size <= limit }
  claim if result.was_cut_short {
    max_steps is some(limit) and search.Search.prune.calls.size == limit
  }

  // Even then, the plan is as good in each area as any answer for it that the search came across.
  claim every search.Search.offer(searcher, offered) returned _ {
    if searcher.turn_area is some(area) { @is_no_worse(result.outside.intersection(area), offered) }
  }

  // Whatever the limit, no region is woken for nothing. Any list that reaches those targets and
  // wakes no other regions has to wake all of these.
  claim every rival: List<Transmitter> {
    if all_exist(@coverage, rival) and covers(@coverage, rival, targets) {
      not @wakes_just_part(targets, rival, result.transmitters)
    }
  }

  // Of two working transmitters with the same coverage, the earlier is used.
  claim every id in result.transmitters { is_first_of_its_kind(@coverage, id) }

  added = @additions(targets, unserved: targets, already_heard: Regions {}, max_steps)

  // Nothing after this takes a step.
  prove if max_steps is some(limit) { search.Search.prune.calls.size <= limit }
  proof regions.are_equal(
    cover.reach(@coverage, added.transmitters).difference(targets),
    added.newly_woken,
  )

  @plan_of(targets, added.transmitters, added.was_cut_short)
}

// Reports on transmitters that cover every target that can be reached.
fn Network.plan_of(
  self,
  targets: Regions,
  take transmitters: List<Transmitter>,
  was_cut_short: Bool,
) -> Plan {
  proved require all_exist(@coverage, transmitters)
  proved require covers(@coverage, transmitters, targets)
  claim result.transmitters == old transmitters and result.was_cut_short == was_cut_short
  claim @is_accurate(targets, result)
  claim result.outside == cover.reach(@coverage, result.transmitters).difference(targets)

  heard = cover.reach(@coverage, transmitters)
  outside = heard.difference(targets)
  unreachable = targets.difference(heard)
  lost = cover.reach(@full_coverage, @out_of_service.keys())
  prove every region: Region {
    is_reachable(@full_coverage, region) == (is_reachable(@coverage, region) or lost.has(region))
  }

  Plan {
    transmitters,
    outside,
    outside_people: @people_in(outside),
    uncounted: outside.difference(@counted),
    unreachable,
    cut_off: unreachable.intersection(lost),
    was_cut_short,
  }
}
