// Picks the transmitters for a warning: they reach every target region, and wake as few people
// outside it as possible.

pub module

part update, additions, spares

// This covers the other modules too. An importer's own such line can't use most of our claims, so
// rule a guard out by a type or a plain `require`. test/never_panics.sh checks that.
must not panic

import ./budget { Budget, default_max_steps }
import ./cover { hears, is_needed, is_reachable }
import ./regions { max_regions }
import ./search
import ./weights { Weights, person_weight, weigh, weight_of }

pub type Region = regions.Region
pub type Regions = regions.Regions
pub type Transmitter = cover.Transmitter

// The limit, of about 281 trillion, keeps the total weight of 128 regions within an Int.
pub type Population = Int where 0 <= it < 1 << 48

pub type Network {
  // The regions that each transmitter reaches, which is none while it's out of service.
  pub readonly coverage: List<Regions>,
  // The regions that each transmitter reaches when it works.
  pub readonly full_coverage: List<Regions>,
  pub readonly out_of_service: Set<Transmitter>,
  // The people in each region, which is 0 until it's set.
  pub readonly populations: [Population; max_regions],
  // The regions whose population has been set, even if it was to 0.
  pub readonly counted: Regions,
}
  // A missing figure is never guessed.
  claim every region: Region { @counted.has(region) or @populations[region] == 0 }
  // A transmitter reaches nobody while it's out of service, and otherwise all that it was given.
  claim @full_coverage.size == @coverage.size and every id, reached in @coverage {
    reached == if @out_of_service.has(id) { Regions {} } else { @full_coverage[id] }
  }
  claim every id in @out_of_service { 0 <= id < @coverage.size }

pub data Plan {
  // The transmitters to switch on, in rising order.
  transmitters: List<Transmitter>,
  // The regions that will hear the alert, though they aren't targets.
  outside: Regions,
  // The people in those regions. It's only a lower bound unless `uncounted` is empty.
  outside_people: Int,
  // The outside regions whose population was never set. Each of them counts as nobody.
  uncounted: Regions,
  // The targets that no working transmitter reaches. They have to be warned some other way.
  unreachable: Regions,
  // Those of them that a transmitter would reach if it weren't out of service.
  cut_off: Regions,
  // Whether the search stopped at `max_steps`, so that another choice might wake fewer people.
  was_cut_short: Bool,
}

// How a proposed list does against the plan. People count first, and then regions. A list can only
// wake fewer if the plan was cut short.
pub type Verdict = misses_targets | wakes_more | wakes_as_many | wakes_fewer

pub data Comparison {
  // What `choose` picks. The other fields are about the proposed list.
  plan: Plan,
  verdict: Verdict,
  // The targets that could be reached, but that the list leaves out.
  missed: Regions,
  outside: Regions,
  outside_people: Int,
  // The list's outside regions whose population was never set, whatever the verdict.
  uncounted: Regions,
  // The list's transmitters that are out of service, in rising order. They wake nobody.
  out_of_service: List<Transmitter>,
  // The changes that turn the list into the plan, each in rising order.
  to_add: List<Transmitter>,
  to_drop: List<Transmitter>,
}

pub data UnknownTransmitter { number: Int }

UnknownTransmitter is Shown {
  fn text(self) -> Text { "the network has no transmitter {@number}" }
}

pub fn Network.new() -> Network {
  claim result.coverage.is_empty() and every people in result.populations { people == 0 }
  claim result.counted.is_empty() and result.out_of_service.is_empty()

  Network {
    coverage: [],
    full_coverage: [],
    out_of_service: Set(),
    populations: [0; max_regions],
    counted: Regions {},
  }
}

// Adds a transmitter that reaches the given regions, and returns its number.
pub fn Network.add_transmitter(edit self, reached: Regions) -> Transmitter {
  claim result == old @coverage.size and @coverage == old @coverage + [reached]
  claim @full_coverage == old @full_coverage + [reached] and @out_of_service == old @out_of_service
  claim @populations == old @populations and @counted == old @counted

  @coverage.push(reached)
  @full_coverage.push(reached)
  @coverage.size - 1
}

// Marks a transmitter out of service, or back in. It keeps its number.
pub fn Network.set_in_service(edit self, id: Transmitter, is_working: Bool)
    fails UnknownTransmitter {
  claim fails == (id < 0 or id >= @coverage.size)
  claim if fails unknown { unknown.number == id and identical(self, old self) }
  claim @full_coverage == old @full_coverage
  claim @populations == old @populations and @counted == old @counted
  claim if succeeds {
    every other: Transmitter {
      @out_of_service.has(other)
        == if other == id { not is_working } else { (old @out_of_service).has(other) }
    }
  }

  @check_known([id])
  if is_working {
    _ = @out_of_service.swap_remove(id)
    @coverage[id] = @full_coverage[id]
  } else {
    @out_of_service.add(id)
    @coverage[id] = Regions {}
  }
}

// Replaces the regions that a transmitter reaches. It keeps its number, and stays in or out of
// service. Returns the regions that went dark: a plan could reach them before, and none can now.
pub fn Network.set_coverage(edit self, id: Transmitter, reached: Regions) -> Regions
    fails UnknownTransmitter {
  claim terminates
  claim fails == (id < 0 or id >= @coverage.size)
  claim if fails unknown { unknown.number == id and identical(self, old self) }
  claim @full_coverage.size == old @full_coverage.size and @out_of_service == old @out_of_service
  claim @populations == old @populations and @counted == old @counted
  claim if succeeds {
    every other, given in @full_coverage {
      given == if other == id { reached } else { (old @full_coverage)[other] }
    }
  }

  // Exactly the regions that lost their last working transmitter are reported.
  claim if succeeds {
    every region: Region {
      result.has(region)
        == (is_reachable(old @coverage, region) and not is_reachable(@coverage, region))
    }
  }

  @check_known([id])
  reached_before = @coverage[id]
  @full_coverage[id] = reached
  if not @out_of_service.has(id) { @coverage[id] = reached }
  cover.out_of_reach(@coverage, reached_before.difference(reached))
}

// Sets how many people an alert wakes in a region when it isn't a target.
pub fn Network.set_population(edit self, region: Region, people: Population) {
  claim @coverage == old @coverage
  claim @full_coverage == old @full_coverage and @out_of_service == old @out_of_service
  claim every other: Region {
    @populations[other] == if other == region { people } else { (old @populations)[other] }
  }

  claim every other: Region {
    @counted.has(other) == (other == region or (old @counted).has(other))
  }

  @populations[region] = people
  @counted = @counted.union(Regions.only(region))
}

// Picks transmitters that reach every target that can be reached, and wake as few people outside
// the targets as possible. Among such choices, it's one with the fewest outside regions.
//
// That can take exponential time, so the search stops after `max_steps`, which is 100,000 if it's
// left out. Pass `none` for no limit. A plan that's cut short may wake more people than it has to,
// but the other claims below still hold.
pub fn Network.choose(self, targets: Regions, max_steps: Size? = default_max_steps) -> Plan {
  claim terminates
  claim cover.all_exist(@coverage, result.transmitters) and cover.is_rising(result.transmitters)

  // Every target that can be reached hears the alert, and exactly the others are reported.
  claim cover.covers(@coverage, result.transmitters, targets)
  claim every region: Region {
    result.unreachable.has(region) == (targets.has(region) and not is_reachable(@coverage, region))
  }

  // No target is left both unwarned and unreported.
  claim every region: Region {
    if targets.has(region) {
      hears(@coverage, result.transmitters, region) or result.unreachable.has(region)
    }
  }

  // No transmitter that's out of service is relied on, and the targets that this costs are named.
  claim every id in result.transmitters { not @out_of_service.has(id) }
  claim every region: Region { result.cut_off.has(region) == @is_cut_off(targets, region) }

  // No transmitter can be removed without uncovering a target.
  claim every id in result.transmitters { is_needed(@coverage, result.transmitters, targets, id) }

  // The outside regions are exactly those that hear the alert and aren't targets.
  claim every region: Region {
    result.outside.has(region)
      == (hears(@coverage, result.transmitters, region) and not targets.has(region))
  }

  claim result.outside_people == @total_population(result.outside)

  // Exactly those of them that were never given a population are reported as uncounted.
  claim every region: Region {
    result.uncounted.has(region)
      == (@wakes(targets, result.transmitters, region) and not @counted.has(region))
  }

  // No other list that reaches those targets wakes fewer people, or as many in fewer regions.
  claim if not result.was_cut_short {
    every rival: List<Transmitter> {
      if cover.all_exist(@coverage, rival) and cover.covers(@coverage, rival, targets) {
        not @wakes_fewer(targets, rival, result.transmitters)
      }
    }
  }

  claim if max_steps is none { not result.was_cut_short }

  // A step is one call of `prune`. The search keeps to the limit, and is only cut short there.
  claim if max_steps is some(limit) { search.Search.prune.calls.size <= limit }
  claim if result.was_cut_short {
    max_steps is some(limit) and search.Search.prune.calls.size == limit
  }

  // Even then, the plan is as good in each area as any answer for it that the search came across.
  claim every search.Search.offer(searcher, offered) returned _ {
    if searcher.turn_area is some(area) { @is_no_worse(result.outside.intersection(area), offered) }
  }

  // Whatever the limit, no region is woken for nothing. Any list that reaches those targets and
  // wakes no other regions has to wake all of these.
  claim every rival: List<Transmitter> {
    if cover.all_exist(@coverage, rival)
        and cover.covers(@coverage, rival, targets)
        and @wakes_only(targets, rival, result.outside) {
      every region: Region { @wakes(targets, rival, region) == result.outside.has(region) }
    }
  }

  // Of two working transmitters with the same coverage, the earlier is used.
  claim every id in result.transmitters { cover.is_first_of_its_kind(@coverage, id) }

  added = @additions(targets, unserved: targets, already_heard: Regions {}, max_steps)

  // Nothing after this takes a step.
  prove if max_steps is some(limit) { search.Search.prune.calls.size <= limit }
  proof regions.are_equal(
    cover.reach(@coverage, added.transmitters).difference(targets),
    added.newly_woken,
  )

  @plan_of(targets, added.transmitters, added.was_cut_short)
}

// Sets a caller's list beside the plan that `choose` makes. The list's order and repeats don't
// matter, and `max_steps` is as for `choose`.
pub fn Network.compare(
  self,
  targets: Regions,
  proposed: [Transmitter],
  max_steps: Size? = default_max_steps,
) -> Comparison fails UnknownTransmitter {
  claim terminates
  claim fails == any id in proposed { id < 0 or id >= @coverage.size }
  claim if fails unknown {
    proposed.has(unknown.number) and not (0 <= unknown.number < @coverage.size)
  }

  // A list that leaves out a target is never passed as merely better or worse.
  claim if succeeds {
    (result.verdict is :misses_targets) == not cover.covers(@coverage, proposed, targets)
  }

  claim if succeeds {
    every region: Region {
      result.missed.has(region)
        == (targets.has(region)
          and is_reachable(@coverage, region)
          and not hears(@coverage, proposed, region))
    }
  }

  claim if succeeds {
    every region: Region {
      result.outside.has(region) == (hears(@coverage, proposed, region) and not targets.has(region))
    }
  }

  claim if succeeds { result.outside_people == @total_population(result.outside) }
  claim if succeeds {
    every region: Region {
      result.uncounted.has(region)
        == (@wakes(targets, proposed, region) and not @counted.has(region))
    }
  }

  claim if succeeds { result.plan == @choose(targets, max_steps) }
  claim if max_steps is some(limit) { search.Search.prune.calls.size <= limit }

  // A list that reaches the targets is judged by whom it really wakes.
  claim if succeeds and cover.covers(@coverage, proposed, targets) {
    (result.verdict is :wakes_more) == @wakes_fewer(targets, result.plan.transmitters, proposed)
      and (result.verdict is :wakes_fewer)
        == @wakes_fewer(targets, proposed, result.plan.transmitters)
  }

  // A list only beats a plan that was cut short.
  claim if succeeds and result.verdict is :wakes_fewer { result.plan.was_cut_short }

  // The changes turn the list into the plan, and none of them is needless.
  claim if succeeds {
    cover.is_rising(result.to_add) and cover.is_rising(result.to_drop)
  }

  claim if succeeds {
    every id: Transmitter {
      result.to_add.has(id) == (result.plan.transmitters.has(id) and not proposed.has(id))
        and result.to_drop.has(id) == (proposed.has(id) and not result.plan.transmitters.has(id))
    }
  }

  // A transmitter that's out of service is pointed out, and is always one to drop.
  claim if succeeds {
    cover.is_rising(result.out_of_service) and every id: Transmitter {
      result.out_of_service.has(id) == (proposed.has(id) and @out_of_service.has(id))
    }
  }

  claim if succeeds {
    every id: Transmitter { result.to_drop.has(id) or not result.out_of_service.has(id) }
  }

  @check_known(proposed)
  plan = @choose(targets, max_steps)
  heard = cover.reach(@coverage, proposed)
  missed = targets.difference(plan.unreachable).difference(heard)
  outside = heard.difference(targets)
  outside_people = @people_in(outside)
  proof @counts_the_woken(targets, proposed, outside)
  proof @counts_the_woken(targets, plan.transmitters, plan.outside)
  Comparison {
    verdict: judge(
      missed,
      (outside_people, outside.count()),
      (plan.outside_people, plan.outside.count()),
    ),
    missed,
    outside,
    outside_people,
    uncounted: outside.difference(@counted),
    out_of_service: cover.in_order(proposed.filter(id => @out_of_service.has(id))),
    to_add: cover.left_out(plan.transmitters, proposed),
    to_drop: cover.left_out(proposed, plan.transmitters),
    plan,
  }
}

// Reports on transmitters that cover every target that can be reached.
fn Network.plan_of(
  self,
  targets: Regions,
  take transmitters: List<Transmitter>,
  was_cut_short: Bool,
) -> Plan {
  proved require cover.all_exist(@coverage, transmitters)
  proved require cover.covers(@coverage, transmitters, targets)
  claim result.transmitters == old transmitters and result.was_cut_short == was_cut_short
  claim @is_accurate(targets, result)
  claim result.outside == cover.reach(@coverage, result.transmitters).difference(targets)

  heard = cover.reach(@coverage, transmitters)
  outside = heard.difference(targets)
  unreachable = targets.difference(heard)
  lost = cover.reach(@full_coverage, @out_of_service.keys())
  prove every region: Region {
    is_reachable(@full_coverage, region) == (is_reachable(@coverage, region) or lost.has(region))
  }

  Plan {
    transmitters,
    outside,
    outside_people: @people_in(outside),
    uncounted: outside.difference(@counted),
    unreachable,
    cut_off: unreachable.intersection(lost),
    was_cut_short,
  }
}

fn Network.check_known(self, ids: [Transmitter]) fails UnknownTransmitter {
  claim succeeds == cover.all_exist(@coverage, ids)

  if ids.first_where(id => id < 0 or id >= @coverage.size) is some(number) {
    fail UnknownTransmitter { number }
  }
}

// Each cost is a number of people and a number of regions.
fn judge(missed: Regions, proposed_cost: (Int, Int), planned_cost: (Int, Int)) -> Verdict {
  if not missed.is_empty() { return :misses_targets }
  if proposed_cost == planned_cost { return :wakes_as_many }
  if proposed_cost > planned_cost { :wakes_more } else { :wakes_fewer }
}

fn Network.people_in(self, set: Regions) -> Int {
  claim result == @total_population(set)

  var people = 0
  for region in 0..max_regions {
    if set.has(region) { people += @populations[region] }
  }

  people
}

fn Network.weights(self) -> Weights {
  claim every set: Regions {
    weight_of(result, set) == @total_population(set) * person_weight + set.count()
  }

  var weights: Weights = [0; max_regions]
  for region, people in @populations { weights[region] = people * person_weight + 1 }
  weights
}

pub spec fn Network.total_population(self, set: Regions) -> Int {
  range_list(0, max_regions).sum(region => if set.has(region) { @populations[region] } else { 0 })
}

// Whether all that a plan says of the regions is true of its transmitters.
pub spec fn Network.is_accurate(self, targets: Regions, plan: Plan) -> Bool {
  plan.outside_people == @total_population(plan.outside) and every region: Region {
    plan.outside.has(region) == @wakes(targets, plan.transmitters, region)
      and plan.uncounted.has(region) == (plan.outside.has(region) and not @counted.has(region))
      and plan.unreachable.has(region)
        == (targets.has(region) and not is_reachable(@coverage, region))
      and plan.cut_off.has(region) == @is_cut_off(targets, region)
  }
}

// Whether it's a target that only transmitters that are out of service would reach.
pub spec fn Network.is_cut_off(self, targets: Regions, region: Region) -> Bool {
  targets.has(region)
    and not is_reachable(@coverage, region)
    and is_reachable(@full_coverage, region)
}

// Whether one list wakes fewer people outside the targets than another, or as many in fewer
// regions.
pub spec fn Network.wakes_fewer(
  self,
  targets: Regions,
  ids: [Transmitter],
  others: [Transmitter],
) -> Bool {
  people = @people_woken(targets, ids)
  other_people = @people_woken(targets, others)
  people < other_people
    or (people == other_people and @regions_woken(targets, ids) < @regions_woken(targets, others))
}

pub spec fn Network.people_woken(self, targets: Regions, ids: [Transmitter]) -> Int {
  range_list(0, max_regions)
    .sum(region => if @wakes(targets, ids, region) { @populations[region] } else { 0 })
}

pub spec fn Network.regions_woken(self, targets: Regions, ids: [Transmitter]) -> Int {
  range_list(0, max_regions).count(region => @wakes(targets, ids, region))
}

pub spec fn Network.wakes_only(self, targets: Regions, ids: [Transmitter], set: Regions) -> Bool {
  every region: Region { set.has(region) or not @wakes(targets, ids, region) }
}

pub spec fn Network.wakes(self, targets: Regions, ids: [Transmitter], region: Region) -> Bool {
  hears(@coverage, ids, region) and not targets.has(region)
}

proof fn Network.counts_the_woken(self, targets: Regions, ids: [Transmitter], outside: Regions) {
  require every region: Region { outside.has(region) == @wakes(targets, ids, region) }
  claim @people_woken(targets, ids) == @total_population(outside)
  claim @regions_woken(targets, ids) == outside.count()
}
