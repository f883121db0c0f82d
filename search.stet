// Finds the lightest set of outside regions that the alert has to be allowed into.
//
// This is red-blue set cover, which is NP-hard, and it's solved by branch and bound. Each step
// takes an outside region, and tries both waking it and sparing it. So the search is at most 128
// levels deep, however many transmitters there are. Areas that share no outside region are
// searched alone, so that their steps add up and don't multiply. So are the smaller areas that one
// falls into as its regions are spared.
//
// A step is one call of `prune`. `is_left_of` counts the steps once a function has returned, but
// the public calls claim that the limit holds all along. So the recursion, and `lightest_spill`
// above it, claim that too.
//
// Nothing here can fail. A claim about calls is put in `if succeeds` so that it's only about the
// end of its function. Otherwise it has to be proved at each call on the way, deep in the
// recursion.
part needs, bound, areas, turns, heard

import ./budget { Budget, first_turn_steps }
import ./cover { is_enough, is_just_enough, is_reachable_within }
import ./regions { Region, Regions, counts_fewer, has_fewer, max_regions }
import ./terms/lists { is_reachable }
import ./weights {
  TotalWeight, Weights, least_weight, max_total_weight, more_weighs_more, pays_toll,
  union_weighs_no_more, weigh, weighs_inside_and_beyond, weighs_part_and_rest, weight_of,
}

// Counting the levels down shows the compiler that the recursion fits on the stack.
type Levels = Int where 0 <= it <= max_regions

type Search {
  // What every answer has to meet.
  goal: List<Need>,
  // The area whose turn this is, or none if this is for a smaller one that was split off. Only
  // claims read this.
  pub readonly turn_area: Regions?,
  weights: Weights,
  best: Regions,
  best_weight: TotalWeight,
}
  claim @best_weight == weight_of(@weights, @best)
  claim just_meets_all(@best, @goal)

// Returns the lightest set of regions that the `unserved` targets can be reached within, or the
// lightest that was found if the budget ran out. It costs nothing to reach the regions in `free`,
// which should include all of the warning's targets.
fn lightest_spill(
  coverage: [Regions],
  unserved: Regions,
  free: Regions,
  weights: Weights,
  edit budget: Budget,
) -> Regions {
  claim is_just_enough(coverage, unserved, free, result)
  claim if not budget.was_cut_short {
    every rival: Regions {
      if is_enough(coverage, unserved, free.union(rival)) {
        weight_of(weights, result) <= weight_of(weights, rival)
      }
    }
  }

  claim budget.is_left_of(old budget, Search.prune.calls.size)
    and budget.stays_cut_short(old budget)
  claim if old budget.steps_left is some(limit) { Search.prune.calls.size <= limit }
  claim every Search.offer(searcher, offered) returned _ {
    if searcher.turn_area is some(area) {
      weight_of(weights, result.intersection(area)) <= weight_of(weights, offered)
    }
  }

  claim if succeeds {
    every Search.offer(searcher, _) returned _ {
      if searcher.turn_area is some(area) { not area.has_any(free) }
    }
  }

  var progress = Progress.new(needs_of(coverage, unserved, free), weights)
  progress.take_turns(edit budget)

  // Only the limit leaves an area unfinished.
  prove budget.was_cut_short or progress.unfinished.is_empty()

  // No answer that was offered for an area has been lost.
  prove every Search.offer(searcher, offered) returned _ {
    if searcher.turn_area is some(area) { progress.has_kept(area, offered) }
  }

  // Only these areas had turns.
  prove every Search.offer(searcher, _) returned _ {
    if searcher.turn_area is some(area) { progress.areas.has(area) }
  }

  // Without this step the proof needs a saved search, which an importer doesn't get.
  prove every area in progress.areas { not area.has_any(free) } by {
    areas_avoid_free_regions(progress.areas, progress.needs, free)
  }

  prove every rival: Regions {
    if progress.unfinished.is_empty() and meets_all(rival, progress.needs) {
      weight_of(weights, progress.best) <= weight_of(weights, rival)
    }
  } by {
    is_lightest_when_finished(progress.needs, weights, progress.unfinished, progress.best, rival)
  }

  progress.best
}

// Returns the lightest regions that meet an area's needs. If the turn is stopped first, it returns
// the lightest that it found, starting from `start`.
fn search_area(
  take area_needs: List<Need>,
  turn_area: Regions?,
  start: Regions,
  weights: Weights,
  edit budget: Budget,
  levels_left: Levels = max_regions,
) -> Regions {
  proved require are_open(area_needs) and undecided_count(area_needs) <= levels_left
  proved require meets_all(start, area_needs)
  decreases 2 * levels_left + 1

  claim just_meets_all(result, old area_needs)
  claim weight_of(weights, result) <= weight_of(weights, start)
  claim budget.was_turn_stopped or is_lightest_answer(result, old area_needs, weights)
  claim budget.is_left_of(old budget, Search.prune.calls.size) and budget.is_same_turn(old budget)
  claim if old budget.steps_left is some(limit) { Search.prune.calls.size <= limit }
  claim if succeeds {
    every Search.offer(searcher, offered) returned _ {
      if searcher.turn_area is not none {
        searcher.turn_area == turn_area
          and weight_of(weights, result) <= weight_of(weights, offered)
      }
    }
  }

  var search = Search.new(area_needs, turn_area, start, weights)
  proof more_weighs_more(weights, start, search.best)
  search.explore(area_needs, Regions {}, edit budget, levels_left)

  // The search starts with nothing woken, which weighs nothing.
  prove weight_of(weights, Regions {}) == 0
  search.best
}

// The first answer is what the goal needs of `start`.
fn Search.new(
  take goal: List<Need>,
  turn_area: Regions?,
  start: Regions,
  weights: Weights,
) -> Search {
  proved require meets_all(start, goal)
  claim result.goal == old goal and result.turn_area == turn_area and result.weights == weights
  claim start.has_all(result.best)

  best = trimmed(start, goal, weights)
  Search { goal, turn_area, weights, best, best_weight: weigh(weights, best) }
}

// Looks for a way to meet the needs that weighs less, along with `woken`, than the best so far.
//
// An area that's split off gives this search nothing until its own ends. So `may_split` is false
// after waking a region, which lets a search that's soon cut short get down to a full answer first.
fn Search.explore(
  edit self,
  take needs: List<Need>,
  woken: Regions,
  edit budget: Budget,
  levels_left: Levels,
  may_split: Bool = false,
) {
  proved require are_open(needs) and undecided_count(needs) <= levels_left
  proved require leads_to(@goal, needs, woken)
  decreases 2 * levels_left

  claim @goal == old @goal and @turn_area == old @turn_area and @weights == old @weights
  claim @best_weight <= old @best_weight
  claim budget.is_left_of(old budget, Search.prune.calls.size) and budget.is_same_turn(old budget)
  claim if old budget.steps_left is some(limit) { Search.prune.calls.size <= limit }
  claim every Search.offer(searcher, offered) returned _ {
    if searcher.turn_area is not none {
      searcher.turn_area == @turn_area and @best_weight <= weight_of(@weights, offered)
    }
  }

  // Nothing lighter was passed over.
  claim if not budget.was_turn_stopped {
    every spill: Regions {
      if meets_all(spill, old needs) { @is_as_good_as(woken, spill) }
    }
  }

  if not budget.take_step() { return }
  if not @prune(edit needs, woken) { return }

  // The levels never run out, but an importer's `must not panic` can't tell without this test.
  proof has_undecided(needs)
  if levels_left == 0 { return }

  if may_split and split(needs) is some(Split { area, area_needs, other_needs }) {
    everything = Regions.all()
    prove every need in area_needs { everything.has_all(need.ways[0]) }
    spec searched_needs = area_needs  // The search takes the list, and the proofs still need it.
    settled = search_area(
      area_needs,
      turn_area: none,
      start: everything,
      @weights,
      edit budget,
      levels_left - 1,
    )
    prove meets_all(settled, searched_needs)
    proof leads_on(@goal, needs, woken, other_needs, settled)
    @explore(other_needs, woken.union(settled), edit budget, levels_left - 1, may_split: true)
    proof union_weighs_no_more(@weights, woken, settled)
    prove every spill: Regions {
      if not budget.was_turn_stopped and meets_all(spill, needs) { @is_as_good_as(woken, spill) }
    } by {
      weighs_inside_and_beyond(@weights, spill, area)
      prove @is_as_good_as(woken.union(settled), spill.difference(area))
    }

    return
  }

  (next, is_forced) = next_to_decide(needs, @weights)
  if_woken = after_waking(needs, next)
  proof narrows(needs, if_woken, next)
  proof leads_on(@goal, needs, woken, if_woken, next)
  @explore(if_woken, woken.union(next), edit budget, levels_left - 1)
  proof union_weighs_no_more(@weights, woken, next)
  prove every spill: Regions {
    if not budget.was_turn_stopped and meets_all(spill, needs) and spill.has_all(next) {
      @is_as_good_as(woken, spill)
    }
  } by {
    weighs_part_and_rest(@weights, spill, next)
  }

  if is_forced { return }

  if_spared = after_sparing(needs, next)

  // Sparing a region decides it too, so both branches end.
  proof narrows(needs, if_spared, next)
  @explore(if_spared, woken, edit budget, levels_left - 1, may_split: true)
}

// Offers the answer that comes with the lower bound, and drops the ways that can't beat the best so
// far. Returns false if nothing can.
fn Search.prune(edit self, edit needs: List<Need>, woken: Regions) -> Bool {
  proved require are_open(needs) and leads_to(@goal, needs, woken)
  claim @goal == old @goal and @turn_area == old @turn_area and @weights == old @weights
  claim @best_weight <= old @best_weight
  claim every Search.offer(searcher, offered) returned _ {
    if searcher.turn_area is not none {
      searcher.turn_area == @turn_area and @best_weight <= weight_of(@weights, offered)
    }
  }

  claim if result {
    are_open(needs)
      and not needs.is_empty()
      and undecided_count(needs) <= undecided_count(old needs)
      and leads_to(@goal, needs, woken)
  }

  claim every spill: Regions {
    if meets_all(spill, old needs) {
      @is_as_good_as(woken, spill) or (result and meets_all(spill, needs))
    }
  }

  // The bound is higher if the needs with the fewest ways pay their tolls first.
  needs.sort_by(need => need.ways.size)
  prove every spill: Regions { meets_all(spill, needs) == meets_all(spill, old needs) }
  spent = weigh(@weights, woken)
  bound = lower_bound(needs, @weights, @best_weight - spent) else return false
  prove meets_all(woken.union(bound.paid), needs)
  @offer(woken.union(bound.paid))

  // A way costs what's unpaid of its regions on top of the tolls. Each need keeps at least the way
  // that's all paid for.
  room = @best_weight - spent
  if room <= bound.tolls { return false }
  keep_ways_under(edit needs, bound.unpaid, room - bound.tolls)
  prove meets_all(bound.paid, needs)
  prove are_open(needs) and is_within(needs, old needs) and not needs.is_empty()
  true
}

// Whether meeting these needs, on top of waking `woken`, always meets the goal.
spec fn leads_to(goal: [Need], needs: [Need], woken: Regions) -> Bool {
  opaque
  every spill: Regions {
    if spill.has_all(woken) and meets_all(spill, needs) { meets_all(spill, goal) }
  }
}

// Meeting the needs that are left after waking `more` still meets the goal.
proof fn leads_on(goal: [Need], needs: [Need], woken: Regions, later: [Need], more: Regions) {
  require leads_to(goal, needs, woken)
  require every spill: Regions {
    if spill.has_all(more) and meets_all(spill, later) { meets_all(spill, needs) }
  }

  claim leads_to(goal, later, woken.union(more))
}

// Whether the best so far is at least as good as waking `spill` on top of `woken`.
spec fn Search.is_as_good_as(self, woken: Regions, spill: Regions) -> Bool {
  @best_weight <= weight_of(@weights, woken) + weight_of(@weights, spill)
}

// Keeps the regions that the goal needs of a better answer, so that the best so far is exactly what
// a plan would wake if the search stopped here.
fn Search.offer(edit self, spill: Regions) {
  proved require meets_all(spill, @goal)

  if weigh(@weights, spill) >= @best_weight { return }
  best = trimmed(spill, @goal, @weights)
  proof more_weighs_more(@weights, spill, best)
  (@best, @best_weight) = (best, weigh(@weights, best))
}
