// Keeps a warning on the air when a transmitter fails or the targets change.
part of coverage

pub data Update {
  // All that's on the air once the switches are made.
  plan: Plan,
  // Each is in rising order. Switch on first, since a target may rely on one that's going off.
  switch_on: List<Transmitter>,
  switch_off: List<Transmitter>,
  // The plan's outside regions that haven't already heard the warning.
  newly_woken: Regions,
  // The people in those regions. It's only a lower bound unless `newly_uncounted` is empty.
  newly_woken_people: Int,
  // The newly woken regions whose population was never set.
  newly_uncounted: Regions,
  // Every region that has heard the warning, counting this plan. Hand it to the next update.
  heard_so_far: Regions,
}

// Plans for the targets as they are now, given the transmitters that have been airing the warning.
// Their order and repeats don't matter. The working ones stay on unless they end up spare, and
// others are only switched on for the targets that they miss, so as to newly wake as few people as
// possible. `heard_earlier` is the last update's `heard_so_far`, and `max_steps` is as for
// `choose`.
pub fn Network.update(
  self,
  targets: Regions,
  airing: [Transmitter],
  heard_earlier: Regions = Regions {},
  max_steps: Size? = default_max_steps,
) -> Update fails UnknownTransmitter {
  claim terminates
  claim fails == any id in airing { id < 0 or id >= @coverage.size }
  claim if fails unknown {
    airing.has(unknown.number) and not (0 <= unknown.number < @coverage.size)
  }

  // As in any plan, the targets are covered, with none to spare and none that's out of service.
  claim if succeeds {
    cover.all_exist(@coverage, result.plan.transmitters)
      and cover.is_rising(result.plan.transmitters)
      and cover.covers(@coverage, result.plan.transmitters, targets)
      and @is_accurate(targets, result.plan)
  }

  claim if succeeds {
    every id in result.plan.transmitters {
      is_needed(@coverage, result.plan.transmitters, targets, id) and not @out_of_service.has(id)
    }
  }

  // Even if it has already heard, no target is left both unwarned and unreported.
  claim if succeeds {
    every region: Region {
      if targets.has(region) {
        hears(@coverage, result.plan.transmitters, region) or result.plan.unreachable.has(region)
      }
    }
  }

  // The switches turn the list into the plan.
  claim if succeeds {
    cover.is_rising(result.switch_on) and cover.is_rising(result.switch_off)
  }

  claim if succeeds {
    every id: Transmitter {
      result.switch_on.has(id) == (result.plan.transmitters.has(id) and not airing.has(id))
        and result.switch_off.has(id) == (airing.has(id) and not result.plan.transmitters.has(id))
    }
  }

  // A transmitter is only switched on for a waiting target that has no other in the plan. Of two
  // working transmitters with the same coverage, it's the earlier.
  claim if succeeds {
    every id in result.switch_on {
      @is_waited_for(targets, airing, result.plan.transmitters, id)
        and cover.is_first_of_its_kind(@coverage, id)
    }
  }

  // The newly woken regions, their people and the regions that have heard so far are exact.
  claim if succeeds {
    every region: Region {
      result.newly_woken.has(region)
        == (result.plan.outside.has(region) and not @has_heard(airing, heard_earlier, region))
    }
  }

  claim if succeeds {
    result.newly_woken_people == @total_population(result.newly_woken)
  }

  claim if succeeds {
    result.newly_uncounted == result.newly_woken.difference(@counted)
  }

  claim if succeeds {
    every region: Region {
      result.heard_so_far.has(region)
        == (@has_heard(airing, heard_earlier, region)
          or hears(@coverage, result.plan.transmitters, region))
    }
  }

  @check_known(airing)

  // A transmitter that has since failed was heard all the same.
  already_heard = heard_earlier.union(cover.reach(@full_coverage, airing))
  unserved = targets.difference(cover.reach(@coverage, airing))
  added = @additions(targets, unserved, already_heard, max_steps)
  transmitters = @without_spares(targets, airing, added.transmitters)
  proof @keeps_additions(targets, airing, unserved, added.transmitters, transmitters)
  plan = @plan_of(targets, transmitters, added.was_cut_short)
  newly_woken = plan.outside.difference(already_heard)
  Update {
    switch_on: added.transmitters,
    switch_off: cover.left_out(airing, transmitters),
    newly_woken,
    newly_woken_people: @people_in(newly_woken),
    newly_uncounted: newly_woken.difference(@counted),
    heard_so_far: already_heard.union(cover.reach(@coverage, transmitters)),
    plan,
  }
}

data Additions { transmitters: List<Transmitter>, was_cut_short: Bool }

// Picks the transmitters to switch on for `unserved`, the targets that nothing on the air reaches.
fn Network.additions(
  self,
  targets: Regions,
  unserved: Regions,
  already_heard: Regions,
  max_steps: Size?,
) -> Additions {
  claim cover.all_exist(@coverage, result.transmitters) and cover.is_rising(result.transmitters)
  claim cover.covers(@coverage, result.transmitters, unserved)
  claim every id in result.transmitters {
    is_needed(@coverage, result.transmitters, unserved, id)
      and cover.is_first_of_its_kind(@coverage, id)
  }

  // The search is blind to the regions that have already heard, so they can't link targets that it
  // could take one at a time. Those that aren't needed are spared afterward.
  weights = @weights()
  free = targets.union(already_heard)
  found = search.lightest_spill(@coverage, unserved, free, weights, max_steps)
  untrimmed = found.spill.union(already_heard)
  spill = search.trimmed_spill(@coverage, unserved, free: targets, untrimmed, weights)
  Additions {
    transmitters: cover.build(@coverage, unserved, targets.union(spill)),
    was_cut_short: found.was_cut_short,
  }
}

// Returns the transmitters that stay on and those that are added, in rising order. Of the spare
// ones, the first to go reaches the most people outside the targets, then the most outside regions,
// and then has the higher number.
fn Network.without_spares(
  self,
  targets: Regions,
  listed: [Transmitter],
  added: [Transmitter],
) -> List<Transmitter> {
  proved require cover.all_exist(@coverage, listed) and cover.all_exist(@coverage, added)
  claim cover.all_exist(@coverage, result) and cover.is_rising(result)
  claim every id in result { listed.has(id) or added.has(id) }
  claim every id in result { is_needed(@coverage, result, targets, id) }
  claim every region: Region {
    if targets.has(region)
        and (hears(@coverage, listed, region) or hears(@coverage, added, region)) {
      hears(@coverage, result, region)
    }
  }

  queue = @loudest_first(targets, listed) + added
  prove every id: Transmitter { queue.has(id) == (listed.has(id) or added.has(id)) }
  kept = cover.without_spares(@coverage, queue, targets)
  ordered = cover.in_order(kept)
  proof cover.same_members(@coverage, kept, ordered)
  prove every id in ordered { is_needed(@coverage, ordered, targets, id) } by {
    cover.still_needed(@coverage, kept, ordered, targets, id)
  }

  ordered
}

fn Network.loudest_first(self, targets: Regions, ids: [Transmitter]) -> List<Transmitter> {
  proved require cover.all_exist(@coverage, ids)
  claim every id: Transmitter { result.has(id) == ids.has(id) }

  weights = @weights()
  ids.sorted_by(id => (-weigh(weights, @coverage[id].difference(targets)), -id))
}

// The claims are written in terms of these definitions.

pub spec fn Network.has_heard(
  self,
  airing: [Transmitter],
  heard_earlier: Regions,
  region: Region,
) -> Bool {
  heard_earlier.has(region) or hears(@full_coverage, airing, region)
}

pub spec fn Network.is_waiting(
  self,
  targets: Regions,
  airing: [Transmitter],
  region: Region,
) -> Bool {
  targets.has(region) and is_reachable(@coverage, region) and not hears(@coverage, airing, region)
}

// Whether some waiting target hears this transmitter, and none of the others.
pub spec fn Network.is_waited_for(
  self,
  targets: Regions,
  airing: [Transmitter],
  ids: [Transmitter],
  id: Transmitter,
) -> Bool {
  any region: Region {
    @is_waiting(targets, airing, region)
      and cover.reaches(@coverage, id, region)
      and every other in ids { other == id or not cover.reaches(@coverage, other, region) }
  }
}

// No listed transmitter reaches a waiting target, so one that's added is never spare.
proof fn Network.keeps_additions(
  self,
  targets: Regions,
  airing: [Transmitter],
  unserved: Regions,
  added: [Transmitter],
  kept: [Transmitter],
) {
  require every region: Region {
    unserved.has(region) == (targets.has(region) and not hears(@coverage, airing, region))
  }

  require every id in added { is_needed(@coverage, added, unserved, id) }
  require every id in kept { airing.has(id) or added.has(id) }
  require cover.covers(@coverage, kept, targets)
  claim every id: Transmitter { added.has(id) == (kept.has(id) and not airing.has(id)) }
  claim every id in added { @is_waited_for(targets, airing, kept, id) }
}
