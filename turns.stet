// Gives each area turns of its own, so that a hard one can't use up the steps that an easy one
// needs.
part of search

// The best answer so far for all of the needs.
type Progress {
  needs: List<Need>,
  areas: List<Regions>,
  weights: Weights,
  best: Regions,
  // The regions of the areas that may still have a lighter answer.
  unfinished: Regions,
}
  claim are_open(@needs) and are_disjoint(@areas)
  claim every area in @areas { is_area(area, @needs) and is_apart(area, @unfinished) }
  claim just_meets_all(@best, @needs)
  claim is_lightest_beyond(@best, @unfinished, @needs, @weights)

fn Progress.new(take needs: List<Need>, weights: Weights) -> Progress {
  proved require are_open(needs)
  claim result.needs == old needs and result.weights == weights
  claim result.unfinished == union_of(result.areas) and are_undecided(result.areas, result.needs)

  areas = areas_of(needs)
  unfinished = union_of(areas)
  prove every need in needs { unfinished.has_all(need.ways[0]) }
  best = trimmed(unfinished, needs, weights)
  prove weight_of(weights, best.difference(unfinished)) == 0
  Progress { needs, areas, weights, best, unfinished }
}

// The limit doesn't change the order of the steps, so a higher one is never worse.
fn Progress.take_turns(edit self, edit budget: Budget) {
  claim @follows(old self)
  claim budget.is_left_of(old budget, Search.prune.calls.size)
    and budget.stays_cut_short(old budget)
  claim every Search.offer(searcher, offered) returned _ {
    if searcher.turn_area is some(searched) { @has_kept(searched, offered) }
  }

  claim budget.was_cut_short or @are_finished(@areas)

  // Each area first gets a short turn. A turn starts its search again, so there's no point in
  // stopping one that has no other area waiting.
  areas = copy @areas
  for area in areas {
    invariant @follows(old self)  // No turn undoes another's work.
    invariant budget.is_left_of(old budget, Search.prune.calls.size)
      and budget.stays_cut_short(old budget)

    spec earlier = self
    @take_turn(area, edit budget, if @unfinished == area { none } else { first_turn_steps })
    proof @carries_on(old self, earlier)
  }

  // Each unfinished one then gets all the steps that are left.
  for at, area in areas {
    invariant @follows(old self)  // No turn undoes another's work.
    invariant budget.is_left_of(old budget, Search.prune.calls.size)
      and budget.stays_cut_short(old budget)

    // An area is only left unfinished once the steps have run out.
    invariant budget.was_cut_short or @are_finished(areas[..at])

    spec earlier = self
    @take_turn(area, edit budget, turn_steps: none)
    proof @carries_on(old self, earlier)
  }
}

// Looks for a lighter answer in an area, unless it's finished, knowing nothing of the others.
fn Progress.take_turn(edit self, area: Regions, edit budget: Budget, turn_steps: Size?) {
  proved require @areas.has(area)
  claim @follows(old self)
  claim budget.is_left_of(old budget, Search.prune.calls.size)
    and budget.stays_cut_short(old budget)
  claim every Search.offer(searcher, offered) returned _ {
    if searcher.turn_area is some(searched) { @has_kept(searched, offered) }
  }

  claim turn_steps is not none or budget.was_cut_short or not @unfinished.has_any(area)

  if not @unfinished.has_any(area) { return }
  budget.start_turn(turn_steps)
  area_needs = needs_in(@needs, area)
  spec searched_needs = area_needs  // The search takes the list, and the proofs still need it.
  proof only_its_area_matters(@needs, area, area_needs, @best)
  found = lone_answer(area_needs, @weights)
    else search_area(area_needs, area, start: @best.intersection(area), @weights, edit budget)
  best = @best.difference(area).union(found)
  proof stays_just_enough(@needs, area, searched_needs, @best, found)
  proof changes_one_area(@areas, @weights, area, @best, found, best)
  proof stays_lightest(@needs, @weights, @unfinished, area, @best, best)
  prove if not budget.was_turn_stopped {
    is_lightest_beyond(best, @unfinished.difference(area), @needs, @weights)
  } by {
    finishes(@needs, @weights, @unfinished, area, searched_needs, best)
  }

  unfinished = if budget.was_turn_stopped { @unfinished } else { @unfinished.difference(area) }
  (@best, @unfinished) = (best, unfinished)
}

// A single need is best met by its lightest way, which takes no steps to find.
fn lone_answer(area_needs: [Need], weights: Weights) -> Regions? {
  claim if result is some(lightest) {
    just_meets_all(lightest, area_needs) and is_lightest_answer(lightest, area_needs, weights)
  }

  [need] = area_needs else return none
  way = try need.ways.min_by(each => weigh(weights, each))
  lightest = trimmed(way, area_needs, weights)
  proof more_weighs_more(weights, way, lightest)
  lightest
}

// The claims are written in terms of these definitions.

// Whether no answer weighs less than `best` in the areas that are finished.
spec fn is_lightest_beyond(
  best: Regions,
  unfinished: Regions,
  needs: [Need],
  weights: Weights,
) -> Bool {
  opaque
  every spill: Regions {
    if meets_all(spill, needs) {
      weight_of(weights, best.difference(unfinished))
        <= weight_of(weights, spill.difference(unfinished))
    }
  }
}

// Whether it's the same problem, and no area has lost ground.
spec fn Progress.follows(self, earlier: Progress) -> Bool {
  identical(@needs, earlier.needs)
    and identical(@areas, earlier.areas)
    and identical(@weights, earlier.weights)
    and earlier.unfinished.has_all(@unfinished)
    and @has_lost_no_ground(earlier)
}

spec fn Progress.has_lost_no_ground(self, earlier: Progress) -> Bool {
  opaque
  every area in @areas { @weight_in(area) <= earlier.weight_in(area) }
}

// Whether the best so far is as good in the area as an answer that was offered for it.
spec fn Progress.has_kept(self, area: Regions, offered: Regions) -> Bool {
  opaque
  @areas.has(area) and @weight_in(area) <= weight_of(@weights, offered)
}

spec fn Progress.are_finished(self, areas: [Regions]) -> Bool {
  every area in areas { not @unfinished.has_any(area) }
}

spec fn Progress.weight_in(self, area: Regions) -> Int {
  weight_of(@weights, @best.intersection(area))
}

// One more turn loses nothing that the earlier ones gained, so the best so far is still as good as
// each answer that they were offered.
proof fn Progress.carries_on(self, first: Progress, earlier: Progress) {
  require earlier.follows(first) and @follows(earlier)
  claim @follows(first)
  claim every area: Regions, offered: Regions {
    if earlier.has_kept(area, offered) { @has_kept(area, offered) }
  }
}

// Taking an answer for one area that's no heavier leaves the others as they were, so none loses
// ground.
proof fn changes_one_area(
  areas: [Regions],
  weights: Weights,
  area: Regions,
  before: Regions,
  found: Regions,
  after: Regions,
) {
  require are_disjoint(areas) and areas.has(area) and area.has_all(found)
  require after == before.difference(area).union(found)
  require weight_of(weights, found) <= weight_of(weights, before.intersection(area))
  claim after.intersection(area) == found and after.difference(area) == before.difference(area)
  claim every other in areas {
    weight_of(weights, after.intersection(other)) <= weight_of(weights, before.intersection(other))
  }

  regions.are_equal(after.intersection(area), found)
  regions.are_equal(after.difference(area), before.difference(area))
}

// A change inside an unfinished area leaves the finished ones at their lightest.
proof fn stays_lightest(
  needs: [Need],
  weights: Weights,
  unfinished: Regions,
  area: Regions,
  before: Regions,
  after: Regions,
) {
  require is_lightest_beyond(before, unfinished, needs, weights) and unfinished.has_all(area)
  require after.difference(area) == before.difference(area)
  claim is_lightest_beyond(after, unfinished, needs, weights)

  regions.are_equal(after.difference(unfinished), before.difference(unfinished))
}

// An area is finished once it has the lightest answer for its needs.
proof fn finishes(
  needs: [Need],
  weights: Weights,
  unfinished: Regions,
  area: Regions,
  area_needs: [Need],
  best: Regions,
) {
  require is_lightest_beyond(best, unfinished, needs, weights) and unfinished.has_all(area)
  require are_needs_in(area_needs, area, needs)
  require is_lightest_answer(best.intersection(area), area_needs, weights)

  spec rest = unfinished.difference(area)
  claim is_lightest_beyond(best, rest, needs, weights)

  moves_out(weights, best, unfinished, area)
  prove every spill: Regions {
    if meets_all(spill, needs) {
      weight_of(weights, best.difference(rest)) <= weight_of(weights, spill.difference(rest))
    }
  } by {
    only_its_area_matters(needs, area, area_needs, spill)
    moves_out(weights, spill, unfinished, area)
  }
}

// When an area is finished, a set's weight in it joins the set's weight in the other finished ones.
proof fn moves_out(weights: Weights, set: Regions, unfinished: Regions, area: Regions) {
  require unfinished.has_all(area)
  claim weight_of(weights, set.difference(unfinished.difference(area)))
    == weight_of(weights, set.difference(unfinished)) + weight_of(weights, set.intersection(area))
}

// Once every area is finished, no answer for all of the needs is lighter.
proof fn is_lightest_when_finished(
  needs: [Need],
  weights: Weights,
  unfinished: Regions,
  best: Regions,
  rival: Regions,
) {
  require is_lightest_beyond(best, unfinished, needs, weights) and unfinished.is_empty()
  require meets_all(rival, needs)
  claim weight_of(weights, best) <= weight_of(weights, rival)

  regions.are_equal(best.difference(unfinished), best)
}
