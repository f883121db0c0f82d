// Keeps a warning on the air when a transmitter fails or the targets change.
part of coverage

pub data Update {
  // All that's on the air once the switches are made.
  plan: Plan,
  // Each is in rising order. Switch on first, since a target may rely on one that's going off.
  switch_on: List<Transmitter>,
  switch_off: List<Transmitter>,
  // The plan's outside regions that haven't already heard the warning.
  newly_woken: Regions,
  // The people in those regions. It's only a lower bound unless `newly_uncounted` is empty.
  newly_woken_people: Int,
  // The newly woken regions whose population was never set.
  newly_uncounted: Regions,
  // Every region that has heard the warning, counting this plan. Hand it to the next update.
  heard_so_far: Regions,
}

// Plans for the targets as they are now, given the transmitters that have been airing the warning.
// Their order and repeats don't matter. The working ones stay on unless they end up spare, and
// others are only switched on for the targets that they miss, so as to newly wake as few people as
// possible, and then to reach as few as possible of those who have already heard. `heard_earlier`
// is the last update's `heard_so_far`, and `max_steps` is as for `choose`.
pub fn Network.update(
  self,
  targets: Regions,
  airing: [Transmitter],
  heard_earlier: Regions = Regions {},
  max_steps: Size? = default_max_steps,
) -> Update fails UnknownTransmitter {
  claim terminates
  claim fails == any id in airing { id < 0 or id >= @coverage.size }
  claim if fails unknown {
    airing.has(unknown.number) and not (0 <= unknown.number < @coverage.size)
  }

  // As in any plan, the targets are covered, with none to spare and none that's out of service.
  claim if succeeds {
    all_exist(@coverage, result.plan.transmitters)
      and is_rising(result.plan.transmitters)
      and covers(@coverage, result.plan.transmitters, targets)
      and @is_accurate(targets, result.plan)
  }

  claim if succeeds {
    every id in result.plan.transmitters {
      is_needed(@coverage, result.plan.transmitters, targets, id) and not @out_of_service.has(id)
    }
  }

  // Even if it has already heard, no target is left both unwarned and unreported.
  claim if succeeds {
    every region: Region {
      if targets.has(region) {
        hears(@coverage, result.plan.transmitters, region) or result.plan.unreachable.has(region)
      }
    }
  }

  // The switches turn the list into the plan.
  claim if succeeds { is_rising(result.switch_on) and is_rising(result.switch_off) }

  claim if succeeds {
    every id: Transmitter {
      result.switch_on.has(id) == (result.plan.transmitters.has(id) and not airing.has(id))
        and result.switch_off.has(id) == (airing.has(id) and not result.plan.transmitters.has(id))
    }
  }

  // A transmitter is only switched on for a waiting target that has no other in the plan. Of two
  // working transmitters with the same coverage, it's the earlier.
  claim if succeeds {
    every id in result.switch_on {
      @is_waited_for(targets, airing, result.plan.transmitters, id)
        and is_first_of_its_kind(@coverage, id)
    }
  }

  // Spare ones go loudest first, so a listed transmitter only stays if it would be needed even with
  // all the quieter ones on.
  claim if succeeds {
    @keeps_the_quietest(targets, airing, result.plan.transmitters)
  }

  // The newly woken regions, their people and the regions that have heard so far are exact.
  claim if succeeds {
    every region: Region {
      result.newly_woken.has(region)
        == (result.plan.outside.has(region) and not @has_heard(airing, heard_earlier, region))
    }
  }

  claim if succeeds {
    result.newly_woken_people == @total_population(result.newly_woken)
  }

  claim if succeeds {
    result.newly_uncounted == result.newly_woken.difference(@counted)
  }

  claim if succeeds {
    every region: Region {
      result.heard_so_far.has(region)
        == (@has_heard(airing, heard_earlier, region)
          or hears(@coverage, result.plan.transmitters, region))
    }
  }

  // No other list that reaches the targets newly wakes fewer people, or as many in fewer regions.
  claim if succeeds and not result.plan.was_cut_short {
    every rival: List<Transmitter> {
      if all_exist(@coverage, rival) and covers(@coverage, rival, targets) {
        not @wakes_fewer(
          targets.union(@already_heard(airing, heard_earlier)),
          rival,
          result.plan.transmitters,
        )
      }
    }
  }

  // What's switched on reaches the fewest people outside the targets, and then the fewest regions,
  // of any list that covers the waiting targets and newly wakes no other regions.
  claim if succeeds and not result.plan.was_cut_short {
    every rival: List<Transmitter> {
      if all_exist(@coverage, rival)
          and @covers_waiting(targets, airing, rival)
          and @wakes_only(
            targets.union(@already_heard(airing, heard_earlier)),
            rival,
            result.newly_woken,
          ) {
        not @wakes_fewer(targets, rival, result.switch_on)
      }
    }
  }

  // Whatever the limit, what's switched on reaches no outside region for nothing. Any list that
  // covers the waiting targets and reaches no other outside regions has to reach all of these.
  claim if succeeds {
    every rival: List<Transmitter> {
      if all_exist(@coverage, rival) and @covers_waiting(targets, airing, rival) {
        not @wakes_just_part(targets, rival, result.switch_on)
      }
    }
  }

  // The limit works as it does for `choose`.
  claim if max_steps is some(limit) { search.Search.prune.calls.size <= limit }
  claim if succeeds and result.plan.was_cut_short {
    max_steps is some(limit) and search.Search.prune.calls.size == limit
  }

  claim if succeeds {
    every search.Search.offer(searcher, offered) returned _ {
      if searcher.turn_area is some(area) {
        @is_no_worse(result.newly_woken.intersection(area), offered)
      }
    }
  }

  // A warning that's just starting gets the ordinary plan.
  claim if succeeds and airing.is_empty() and heard_earlier.is_empty() {
    result.plan == @choose(targets, max_steps)
  }

  @check_known(airing)
  already_heard = @already_heard(airing, heard_earlier)
  unserved = targets.difference(cover.reach(@coverage, airing))
  added = @additions(targets, unserved, already_heard, max_steps)

  // Nothing after this takes a step.
  prove if max_steps is some(limit) { search.Search.prune.calls.size <= limit }
  transmitters = @left_on_air(targets, airing, added.transmitters)
  proof @keeps_additions(targets, airing, unserved, added.transmitters, transmitters)
  proof @wakes_as_added(targets, airing, already_heard, unserved, added, transmitters)
  prove if airing.is_empty() and heard_earlier.is_empty() {
    already_heard == Regions {} and unserved == targets and transmitters == added.transmitters
  } by {
    regions.are_equal(already_heard, Regions {})
    regions.are_equal(unserved, targets)
    cover.has_one_order(transmitters, added.transmitters)
  }

  plan = @plan_of(targets, transmitters, added.was_cut_short)
  newly_woken = added.newly_woken
  Update {
    switch_on: added.transmitters,
    switch_off: cover.left_out(airing, transmitters),
    newly_woken,
    newly_woken_people: @people_in(newly_woken),
    newly_uncounted: newly_woken.difference(@counted),
    heard_so_far: already_heard.union(cover.reach(@coverage, transmitters)),
    plan,
  }
}

// A transmitter that has since gone out of service was heard all the same.
fn Network.already_heard(self, airing: [Transmitter], heard_earlier: Regions) -> Regions {
  proved require all_exist(@coverage, airing)
  claim every region: Region {
    result.has(region) == @has_heard(airing, heard_earlier, region)
  }

  heard_earlier.union(cover.reach(@full_coverage, airing))
}

// No listed transmitter reaches a waiting target, so one that's added is never spare.
proof fn Network.keeps_additions(
  self,
  targets: Regions,
  airing: [Transmitter],
  unserved: Regions,
  added: [Transmitter],
  kept: [Transmitter],
) {
  require every region: Region {
    unserved.has(region) == (targets.has(region) and not hears(@coverage, airing, region))
  }

  require every id in added { is_needed(@coverage, added, unserved, id) }
  require every id in kept { airing.has(id) or added.has(id) }
  require covers(@coverage, kept, targets)
  claim every id: Transmitter { added.has(id) == (kept.has(id) and not airing.has(id)) }
  claim every id in added { @is_waited_for(targets, airing, kept, id) }
  claim every id in added { kept.has(id) }
  claim every rival: List<Transmitter> {
    if @covers_waiting(targets, airing, rival) { covers(@coverage, rival, unserved) }
  }
}

// A listed transmitter can't newly wake anyone, so a plan is as good as what it adds.
proof fn Network.wakes_as_added(
  self,
  targets: Regions,
  airing: [Transmitter],
  already_heard: Regions,
  unserved: Regions,
  added: Additions,
  kept: [Transmitter],
) {
  spec free = targets.union(already_heard)

  require targets.has_all(unserved)
  require every region: Region {
    already_heard.has(region) or not hears(@full_coverage, airing, region)
  }

  require every id in kept { airing.has(id) or added.transmitters.has(id) }
  require every id in added.transmitters { kept.has(id) }
  require every region: Region {
    added.newly_woken.has(region) == @wakes(free, added.transmitters, region)
  }

  claim every region: Region { added.newly_woken.has(region) == @wakes(free, kept, region) }
  claim @people_woken(free, kept) == @people_woken(free, added.transmitters)
  claim @regions_woken(free, kept) == @regions_woken(free, added.transmitters)
  claim every rival: List<Transmitter> {
    if covers(@coverage, rival, targets) { covers(@coverage, rival, unserved) }
  }

  @counts_the_woken(free, kept, added.newly_woken)
  @counts_the_woken(free, added.transmitters, added.newly_woken)  // Both wake the same set.
}
