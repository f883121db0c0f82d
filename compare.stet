// Sets a caller's own list beside the plan.
part of coverage

// How a proposed list does against the plan. People count first, and then regions. A list can only
// wake fewer if the plan was cut short.
pub type Verdict = misses_targets | wakes_more | wakes_as_many | wakes_fewer

pub data Comparison {
  // What `choose` picks. The other fields are about the proposed list.
  plan: Plan,
  verdict: Verdict,
  // The targets that could be reached, but that the list leaves out.
  missed: Regions,
  outside: Regions,
  outside_people: Int,
  // The list's outside regions whose population was never set, whatever the verdict.
  uncounted: Regions,
  // The list's transmitters that are out of service, in rising order. They wake nobody.
  out_of_service: List<Transmitter>,
  // The changes that turn the list into the plan, each in rising order.
  to_add: List<Transmitter>,
  to_drop: List<Transmitter>,
}

// Sets a caller's list beside the plan that `choose` makes. The list's order and repeats don't
// matter, and `max_steps` is as for `choose`.
pub fn Network.compare(
  self,
  targets: Regions,
  proposed: [Transmitter],
  max_steps: Size? = default_max_steps,
) -> Comparison fails UnknownTransmitter {
  claim terminates
  claim fails == any id in proposed { id < 0 or id >= @coverage.size }
  claim if fails unknown {
    proposed.has(unknown.number) and not (0 <= unknown.number < @coverage.size)
  }

  // A list that leaves out a target is never passed as merely better or worse.
  claim if succeeds {
    (result.verdict is :misses_targets) == not covers(@coverage, proposed, targets)
  }

  claim if succeeds {
    every region: Region {
      result.missed.has(region)
        == (targets.has(region)
          and is_reachable(@coverage, region)
          and not hears(@coverage, proposed, region))
    }
  }

  claim if succeeds {
    every region: Region {
      result.outside.has(region) == (hears(@coverage, proposed, region) and not targets.has(region))
    }
  }

  claim if succeeds { result.outside_people == @total_population(result.outside) }
  claim if succeeds {
    every region: Region {
      result.uncounted.has(region)
        == (@wakes(targets, proposed, region) and not @counted.has(region))
    }
  }

  claim if succeeds { result.plan == @choose(targets, max_steps) }
  claim if max_steps is some(limit) { search.Search.prune.calls.size <= limit }

  // A list that reaches the targets is judged by whom it really wakes.
  claim if succeeds and covers(@coverage, proposed, targets) {
    (result.verdict is :wakes_more) == @wakes_fewer(targets, result.plan.transmitters, proposed)
      and (result.verdict is :wakes_fewer)
        == @wakes_fewer(targets, proposed, result.plan.transmitters)
  }

  // A list only beats a plan that was cut short.
  claim if succeeds and result.verdict is :wakes_fewer { result.plan.was_cut_short }

  // The changes turn the list into the plan, and none of them is needless.
  claim if succeeds { is_rising(result.to_add) and is_rising(result.to_drop) }

  claim if succeeds {
    every id: Transmitter {
      result.to_add.has(id) == (result.plan.transmitters.has(id) and not proposed.has(id))
        and result.to_drop.has(id) == (proposed.has(id) and not result.plan.transmitters.has(id))
    }
  }

  // A transmitter that's out of service is pointed out, and is always one to drop.
  claim if succeeds {
    is_rising(result.out_of_service) and every id: Transmitter {
      result.out_of_service.has(id) == (proposed.has(id) and @out_of_service.has(id))
    }
  }

  claim if succeeds {
    every id: Transmitter { result.to_drop.has(id) or not result.out_of_service.has(id) }
  }

  @check_known(proposed)
  plan = @choose(targets, max_steps)
  heard = cover.reach(@coverage, proposed)
  missed = targets.difference(plan.unreachable).difference(heard)
  outside = heard.difference(targets)
  outside_people = @people_in(outside)
  proof @counts_the_woken(targets, proposed, outside)
  proof @counts_the_woken(targets, plan.transmitters, plan.outside)
  Comparison {
    verdict: judge(
      missed,
      (outside_people, outside.count()),
      (plan.outside_people, plan.outside.count()),
    ),
    missed,
    outside,
    outside_people,
    uncounted: outside.difference(@counted),
    out_of_service: cover.in_order(proposed.filter(id => @out_of_service.has(id))),
    to_add: cover.left_out(plan.transmitters, proposed),
    to_drop: cover.left_out(proposed, plan.transmitters),
    plan,
  }
}

// Each cost is a number of people and a number of regions.
fn judge(missed: Regions, proposed_cost: (Int, Int), planned_cost: (Int, Int)) -> Verdict {
  if not missed.is_empty() { return :misses_targets }
  if proposed_cost == planned_cost { return :wakes_as_many }
  if proposed_cost > planned_cost { :wakes_more } else { :wakes_fewer }
}
