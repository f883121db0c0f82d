// Picks the transmitters to switch on.
part of coverage

data Additions { transmitters: List<Transmitter>, newly_woken: Regions, was_cut_short: Bool }

// Picks the transmitters to switch on for `unserved`, the targets that nothing on the air reaches.
fn Network.additions(
  self,
  targets: Regions,
  unserved: Regions,
  already_heard: Regions,
  max_steps: Size?,
) -> Additions {
  claim all_exist(@coverage, result.transmitters) and is_rising(result.transmitters)
  claim covers(@coverage, result.transmitters, unserved)
  claim every id in result.transmitters {
    is_needed(@coverage, result.transmitters, unserved, id) and is_first_of_its_kind(@coverage, id)
  }

  claim every region: Region {
    result.newly_woken.has(region)
      == @wakes(targets.union(already_heard), result.transmitters, region)
  }

  claim every rival: List<Transmitter> {
    if not result.was_cut_short
        and all_exist(@coverage, rival)
        and covers(@coverage, rival, unserved) {
      not @wakes_fewer(targets.union(already_heard), rival, result.transmitters)
    }
  }

  claim every rival: List<Transmitter> {
    if not result.was_cut_short
        and all_exist(@coverage, rival)
        and covers(@coverage, rival, unserved)
        and @wakes_only(targets.union(already_heard), rival, result.newly_woken) {
      not @wakes_fewer(targets, rival, result.transmitters)
    }
  }

  claim every rival: List<Transmitter> {
    if all_exist(@coverage, rival) and covers(@coverage, rival, unserved) {
      not @wakes_just_part(targets, rival, result.transmitters)
    }
  }

  claim if max_steps is some(limit) { search.Search.prune.calls.size <= limit }
  claim if result.was_cut_short {
    max_steps is some(limit) and search.Search.prune.calls.size == limit
  }

  claim every search.Search.offer(searcher, offered) returned _ {
    if searcher.turn_area is some(area) {
      @is_no_worse(result.newly_woken.intersection(area), offered)
    }
  }

  weights = @weights()
  var budget = Budget.new(max_steps)
  spill = search.quietest_spill(@coverage, unserved, targets, already_heard, weights, edit budget)
  transmitters = cover.build(@coverage, unserved, targets.union(spill))
  outside = cover.reach(@coverage, transmitters).difference(targets)
  newly_woken = outside.difference(already_heard)

  // No part of the spill would do, so they wake all of it.
  proof cover.wakes_within(@coverage, transmitters, targets, spill, outside)
  proof cover.reach_is_enough(@coverage, unserved, transmitters, targets.union(outside))
  proof regions.are_equal(outside, spill)

  spec free = targets.union(already_heard)
  prove every rival: List<Transmitter> {
    if not budget.was_cut_short
        and all_exist(@coverage, rival)
        and covers(@coverage, rival, unserved) {
      not @wakes_fewer(free, rival, transmitters)
    }
  } by {
    woken = cover.reach(@coverage, rival).difference(free)
    cover.reach_is_enough(@coverage, unserved, rival, free.union(woken))
    @counts_the_woken(free, rival, woken)
    @counts_the_woken(free, transmitters, newly_woken)
  }

  prove every rival: List<Transmitter> {
    if not budget.was_cut_short
        and all_exist(@coverage, rival)
        and covers(@coverage, rival, unserved)
        and @wakes_only(free, rival, newly_woken) {
      not @wakes_fewer(targets, rival, transmitters)
    }
  } by {
    woken = cover.reach(@coverage, rival).difference(targets)
    cover.reach_is_enough(@coverage, unserved, rival, targets.union(woken))
    prove spill.union(already_heard).has_all(woken)
    @counts_the_woken(targets, rival, woken)
    @counts_the_woken(targets, transmitters, outside)
  }

  prove every rival: List<Transmitter> {
    if all_exist(@coverage, rival) and covers(@coverage, rival, unserved) {
      not @wakes_just_part(targets, rival, transmitters)
    }
  } by {
    woken = cover.reach(@coverage, rival).difference(targets)
    cover.reach_is_enough(@coverage, unserved, rival, targets.union(woken))
    prove if outside.has_all(woken) { woken.has_all(outside) }
  }

  Additions { transmitters, newly_woken, was_cut_short: budget.was_cut_short }
}
