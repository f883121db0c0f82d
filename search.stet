// Finds the lightest set of outside regions that the alert has to be allowed into.
//
// This is red-blue set cover, which is NP-hard, and it's solved by branch and bound. Each step
// takes an outside region, and tries both waking it and sparing it. So the search is at most 128
// levels deep, however many transmitters there are.
import u128
import ./cover { is_enough, is_reachable, is_reachable_within }
import ./regions { Region, Regions, has_fewer, max_regions }
import ./weights {
  TotalWeight, Weights, joins, least_weight, max_total_weight, more_weighs_more, pays_toll, splits,
  weigh, weight_of,
}

// The ways to reach one target. Each is the set of outside regions that a transmitter would wake,
// less those that are already woken. A need is met as soon as one of its ways is empty.
type Need { ways: List<Regions> }

// Counting the levels down shows the compiler that the recursion fits on the stack.
type Levels = Int where 0 <= it <= max_regions

type Search {
  weights: Weights,
  best: Regions,
  best_weight: TotalWeight,
  steps_left: Size?,
  was_cut_short: Bool = false,
}
  claim @best_weight == weight_of(@weights, @best)
  claim if @was_cut_short { @steps_left == 0 }

// Every target that can be reached has a transmitter that wakes no outside region beyond `spill`.
// No lighter set would do, unless the search was cut short.
pub data Found { spill: Regions, was_cut_short: Bool }

pub fn lightest_spill(
  coverage: [Regions],
  targets: Regions,
  weights: Weights,
  max_steps: Size?,
) -> Found {
  claim is_enough(coverage, targets, targets.union(result.spill))
  claim if not result.was_cut_short {
    every rival: Regions {
      if is_enough(coverage, targets, targets.union(rival)) {
        weight_of(weights, result.spill) <= weight_of(weights, rival)
      }
    }
  }

  claim if max_steps is some(limit) { Search.prune.calls.size <= limit }
  claim if result.was_cut_short {
    max_steps is some(limit) and Search.prune.calls.size == limit
  }

  claim every Search.offer(spill: offered) returned _ {
    weight_of(weights, result.spill) <= weight_of(weights, offered)
  }

  best = Regions { mask: u128.max_value }.difference(targets)

  // Waking every region is always enough.
  prove every region: Region { targets.union(best).has(region) }
  prove is_enough(coverage, targets, targets.union(best))

  var search = Search { weights, best, best_weight: weigh(weights, best), steps_left: max_steps }
  search.explore(needs_of(coverage, targets), Regions {}, levels_left: max_regions)

  // The search starts with nothing woken, which weighs nothing.
  prove weight_of(weights, Regions {}) == 0
  Found { spill: search.best, was_cut_short: search.was_cut_short }
}

// Leaves out the targets that can't be reached, and those that can be reached for nothing.
fn needs_of(coverage: [Regions], targets: Regions) -> List<Need> {
  claim are_open(result)
  claim every spill: Regions {
    meets_all(spill, result) == is_enough(coverage, targets, targets.union(spill))
  }

  var needs = List<Need>()
  listed = targets.list()
  for at, target in listed {
    invariant every spill: Regions {
      meets_all(spill, needs) == every done in listed[..at] {
        if is_reachable(coverage, done) {
          is_reachable_within(coverage, targets.union(spill), done)
        }
      }
    }

    ways = ways_to(coverage, targets, target)
    if not ways.is_empty() and not ways.any(way => way.is_empty()) {
      needs.push(Need { ways: without_supersets(ways) })
    }
  }

  needs
}

fn ways_to(coverage: [Regions], targets: Regions, target: Region) -> List<Regions> {
  claim result.is_empty() == not is_reachable(coverage, target)
  claim every spill: Regions {
    has_way(spill, result) == is_reachable_within(coverage, targets.union(spill), target)
  }

  coverage.filter(reached => reached.has(target)).map(way => way.difference(targets))
}

// A way that wakes all that another one does is never the better of the two.
fn without_supersets(take ways: List<Regions>) -> List<Regions> {
  claim result.is_empty() == (old ways).is_empty() and every way in result { (old ways).has(way) }
  claim every spill: Regions { has_way(spill, result) == has_way(spill, old ways) }

  ways.sort_by_int(way => way.count())
  var kept = List<Regions>()
  for at, way in ways {
    invariant every spill: Regions { has_way(spill, kept) == has_way(spill, ways[..at]) }

    if not kept.any(smaller => way.has_all(smaller)) { kept.push(way) }
  }

  kept
}

// Looks for a way to meet the needs that weighs less, along with `woken`, than the best so far.
fn Search.explore(edit self, take needs: List<Need>, woken: Regions, levels_left: Levels) {
  proved require are_open(needs) and undecided_count(needs) <= levels_left
  decreases levels_left

  claim @weights == old @weights and @best_weight <= old @best_weight
  claim if old @was_cut_short { @was_cut_short }
  claim (@steps_left is none) == (old @steps_left is none)
  claim if old @steps_left is some(before) { Search.prune.calls.size <= before }
  claim if old @steps_left is some(before) {
    @steps_left is some(left) and Search.prune.calls.size == before - left
  }

  claim every Search.offer(spill: offered) returned _ {
    @best_weight <= weight_of(@weights, offered)
  }

  // A new best is a real answer.
  claim @best == old @best or (@best.has_all(woken) and meets_all(@best, old needs))

  // Nothing lighter was passed over.
  claim if not @was_cut_short {
    every spill: Regions {
      if meets_all(spill, old needs) { @is_no_heavier(woken, spill) }
    }
  }

  if not @take_step() { return }

  if not @prune(edit needs, woken) { return }

  forced = unavoidable(needs)
  next = if forced.is_empty() { Regions.only(most_wanted(needs, @weights)) } else { forced }
  prove every spill: Regions {
    if meets_all(spill, needs) {
      spill.has_all(next) or (forced.is_empty() and not spill.has_any(next))
    }
  }

  prove if forced.is_empty() { can_spare(needs, next) } by {
    if next.first() is some(region) {
      prove not forced.has(region)
      prove every need in needs { not depends_on(need, region) }
    }
  }

  // Either way, at least one region is decided.
  prove not is_decided(needs, next) by {
    if next.first() is some(region) { prove is_undecided(needs, region) }
  }

  if_woken = after_waking(needs, next)
  proof narrows(needs, if_woken, next)

  @explore(if_woken, woken.union(next), levels_left - 1)
  proof joins(@weights, woken, next)
  prove every spill: Regions {
    if not @was_cut_short and meets_all(spill, needs) and spill.has_all(next) {
      @is_no_heavier(woken, spill)
    }
  } by {
    splits(@weights, spill, next)
  }

  prove @best == old @best or (@best.has_all(woken) and meets_all(@best, old needs))
  if not forced.is_empty() { return }

  if_spared = after_sparing(needs, next)
  proof narrows(needs, if_spared, next)
  @explore(if_spared, woken, levels_left - 1)
}

// Offers the answer that comes with the lower bound, and drops the ways that can't beat the best so
// far. Returns false if nothing can.
fn Search.prune(edit self, edit needs: List<Need>, woken: Regions) -> Bool {
  proved require are_open(needs)
  claim @weights == old @weights and @best_weight <= old @best_weight
  claim @steps_left == old @steps_left and @was_cut_short == old @was_cut_short
  claim every Search.offer(spill: offered) returned _ {
    @best_weight <= weight_of(@weights, offered)
  }

  claim @best == old @best or (@best.has_all(woken) and meets_all(@best, old needs))
  claim if result {
    are_open(needs)
      and not needs.is_empty()
      and undecided_count(needs) <= undecided_count(old needs)
  }

  claim every spill: Regions {
    if meets_all(spill, needs) { meets_all(spill, old needs) }
  }

  claim every spill: Regions {
    if meets_all(spill, old needs) {
      @is_no_heavier(woken, spill) or (result and meets_all(spill, needs))
    }
  }

  // The bound is higher if the needs with the fewest ways pay their tolls first.
  needs.sort_by(need => need.ways.size)
  prove every spill: Regions { meets_all(spill, needs) == meets_all(spill, old needs) }
  spent = weigh(@weights, woken)
  bound = lower_bound(needs, @weights, @best_weight - spent) else return false
  @offer(woken.union(bound.paid))
  prove meets_all(woken.union(bound.paid), needs)

  // A way costs what's unpaid of its regions on top of the tolls. Each need keeps at least the way
  // that's all paid for.
  room = @best_weight - spent - bound.tolls
  if room <= 0 { return false }
  keep_ways_under(edit needs, bound.unpaid, room)
  prove meets_all(bound.paid, needs)
  prove are_open(needs) and is_within(needs, old needs) and not needs.is_empty()
  true
}

// Whether the best so far is at least as good as waking `spill` on top of `woken`.
spec fn Search.is_no_heavier(self, woken: Regions, spill: Regions) -> Bool {
  @best_weight <= weight_of(@weights, woken) + weight_of(@weights, spill)
}

// Returns false if the caller's limit has been reached.
fn Search.take_step(edit self) -> Bool {
  left = @steps_left else return true
  if left == 0 { @was_cut_short = true } else { @steps_left = left - 1 }
  not @was_cut_short
}

fn Search.offer(edit self, spill: Regions) {
  weight = weigh(@weights, spill)
  if weight < @best_weight { (@best, @best_weight) = (spill, weight) }
}

// Drops the ways that weigh `room` or more.
fn keep_ways_under(edit needs: List<Need>, weights: Weights, room: Int) {
  claim needs.size == old needs.size and every at, need in needs {
    every way in need.ways { (old needs)[at].ways.has(way) }
  }

  claim every spill: Regions {
    if meets_all(spill, needs) { meets_all(spill, old needs) }
  }

  claim every spill: Regions {
    if meets_all(spill, old needs) and weight_of(weights, spill) < room { meets_all(spill, needs) }
  }

  for edit need in needs { need.ways.retain(way => weigh(weights, way) < room) }
}

// Returns the regions that some need can't be met without.
fn unavoidable(needs: [Need]) -> Regions {
  proved require are_open(needs)
  claim every region: Region {
    if result.has(region) { is_undecided(needs, region) }
  }

  claim every region: Region {
    result.has(region) == any need in needs { depends_on(need, region) }
  }

  var forced = Regions {}
  for need in needs {
    var common = need.ways[0]
    for way in need.ways { common = common.intersection(way) }
    prove every region: Region { common.has(region) == depends_on(need, region) }
    forced = forced.union(common)
  }

  forced
}

// Picks the region to branch on: a heavy one that many needs lean on. Which one it picks
// only affects speed.
fn most_wanted(needs: [Need], weights: Weights) -> Region {
  proved require are_open(needs) and not needs.is_empty()
  claim is_undecided(needs, result)

  var demand = [0.0; max_regions], wanted = Regions {}
  for at, need in needs {
    invariant every region: Region { wanted.has(region) == is_undecided(needs[..at], region) }

    for way in need.ways {
      share = 1.0 / (F64(need.ways.size) * F64(way.count()))
      way.each(region => { demand[region] += share * F64(weights[region]) })
      wanted = wanted.union(way)
    }
  }

  var most = wanted.pop_first() else panic("every need has a way that wakes some region")
  while wanted.pop_first() is some(region) {
    decreases wanted.count()
    invariant is_undecided(needs, most)
    invariant every other: Region {
      if wanted.has(other) { is_undecided(needs, other) }
    }

    if demand[region] > demand[most] { most = region }
  }

  most
}

fn after_waking(needs: [Need], woken: Regions) -> List<Need> {
  proved require are_open(needs)
  claim are_open(result) and is_within(result, needs) and is_decided(result, woken)
  claim every spill: Regions {
    if meets_all(spill, needs) { meets_all(spill.difference(woken), result) }
  }

  claim every spill: Regions {
    if spill.has_all(woken) and meets_all(spill, result) { meets_all(spill, needs) }
  }

  var rest = List<Need>()
  for at, need in needs {
    // The woken regions are gone from every way, and no way is left empty.
    invariant are_open(rest) and is_within(rest, needs) and is_decided(rest, woken)
    invariant every spill: Regions {
      if meets_all(spill, needs) { meets_all(spill.difference(woken), rest) }
    }

    invariant every spill: Regions {
      if spill.has_all(woken) and meets_all(spill, rest) { meets_all(spill, needs[..at]) }
    }

    if need.ways.any(way => woken.has_all(way)) { continue }
    rest.push(Need { ways: need.ways.map(way => way.difference(woken)) })
  }

  rest
}

fn after_sparing(needs: [Need], spared: Regions) -> List<Need> {
  proved require are_open(needs) and can_spare(needs, spared)

  claim are_open(result) and is_within(result, needs) and is_decided(result, spared)
  claim every spill: Regions {
    if meets_all(spill, result) { meets_all(spill, needs) }
  }

  claim every spill: Regions {
    if meets_all(spill, needs) and not spill.has_any(spared) { meets_all(spill, result) }
  }

  needs.map(need => Need { ways: need.ways.filter(way => not way.has_any(spared)) })
}

// A lower bound, found by dual ascent. Any set of regions that meets the needs weighs at least
// `tolls` plus what's `unpaid` of its own regions. `paid` has the regions with nothing left unpaid.
type Bound { tolls: Int, unpaid: Weights, paid: Regions }

spec fn Bound.holds(self, needs: [Need], weights: Weights) -> Bool {
  every spill: Regions {
    if meets_all(spill, needs) {
      @tolls + weight_of(@unpaid, spill) <= weight_of(weights, spill)
    }
  }
}

spec fn Bound.is_paid_off(self) -> Bool {
  every region: Region {
    if @paid.has(region) { @unpaid[region] == 0 }
  }
}

// Charges tolls until the paid regions meet every need. Returns none if the tolls reach `limit`.
fn lower_bound(needs: [Need], weights: Weights, limit: Int) -> Bound? {
  proved require are_open(needs) and limit <= max_total_weight
  claim if needs.is_empty() {
    result is some(bound) and bound.tolls == 0 and bound.paid.is_empty()
  }

  claim if result is some(bound) {
    0 <= bound.tolls <= max(limit, 0)
      and bound.holds(needs, weights)
      and bound.is_paid_off()
      and meets_all(bound.paid, needs)
  } else {
    every spill: Regions {
      if meets_all(spill, needs) { limit <= weight_of(weights, spill) }
    }
  }

  var bound = Bound { tolls: 0, unpaid: weights, paid: Regions {} }
  for at, need in needs {
    while bound.gates(need) is some(gates) {
      decreases max_regions - bound.paid.count()
      invariant 0 <= bound.tolls <= max(limit, 0)
        and bound.holds(needs, weights)
        and bound.is_paid_off()
        and meets_all(bound.paid, needs[..at])

      prove every spill: Regions {
        if meets_all(spill, needs) { spill.has_any(gates) }
      }

      spec paid_before = bound.paid
      bound.charge(gates)
      proof has_fewer(paid_before, bound.paid)
      if bound.tolls >= limit { return none }
    }
  }

  bound
}

// Returns unpaid regions such that each of the need's ways has one, or none if a way is all paid.
fn Bound.gates(self, need: Need) -> Regions? {
  claim if result is some(gates) {
    not @paid.has_any(gates) and every way in need.ways { way.has_any(gates) }
  } else {
    has_way(@paid, need.ways)
  }

  var gates = Regions {}
  for at, way in need.ways {
    invariant not @paid.has_any(gates) and every done in need.ways[..at] { done.has_any(gates) }

    if way.has_any(gates) { continue }

    // The region with the most left to pay allows the highest toll.
    var open = way.difference(@paid)
    var gate = try open.pop_first()
    while open.pop_first() is some(region) {
      decreases open.count()
      invariant way.has(gate) and not @paid.has(gate) and way.difference(@paid).has_all(open)

      if @unpaid[region] > @unpaid[gate] { gate = region }
    }

    gates = gates.union(Regions.only(gate))
  }

  gates
}

// Every answer wakes at least one of the gates, so a toll that comes off all their weights can be
// counted once.
fn Bound.charge(edit self, gates: Regions) {
  proved require @is_paid_off() and @tolls <= max_total_weight
  claim @tolls >= old @tolls
  claim @is_paid_off() and @paid.has_all(old @paid)
  claim if not gates.is_empty() { @paid.has_any(gates) }
  claim every spill: Regions {
    if spill.has_any(gates) {
      @tolls + weight_of(@unpaid, spill) <= old @tolls + weight_of(old @unpaid, spill)
    }
  }

  toll = least_weight(@unpaid, gates)
  @tolls += toll
  var rest = gates
  while rest.pop_first() is some(gate) {
    decreases rest.count()
    invariant gates.has_all(rest)
    invariant every region: Region {
      if gates.has(region) and not rest.has(region) {
        @unpaid[region] == (old @unpaid)[region] - toll
          and @paid.has(region) == ((old @paid).has(region) or @unpaid[region] == 0)
      } else {
        @unpaid[region] == (old @unpaid)[region] and @paid.has(region) == (old @paid).has(region)
      }
    }

    @unpaid[gate] -= toll
    if @unpaid[gate] == 0 { @paid = @paid.union(Regions.only(gate)) }
  }

  prove every spill: Regions {
    if spill.has_any(gates) {
      weight_of(@unpaid, spill) + toll <= weight_of(old @unpaid, spill)
    }
  } by {
    if spill.intersection(gates).first() is some(gate) {
      pays_toll(old @unpaid, @unpaid, gate, toll, spill)
    }
  }
}

// Whether waking these regions opens one of the ways.
spec fn has_way(spill: Regions, ways: [Regions]) -> Bool {
  any way in ways { spill.has_all(way) }
}

spec fn meets_all(spill: Regions, needs: [Need]) -> Bool {
  every need in needs { has_way(spill, need.ways) }
}

spec fn depends_on(need: Need, region: Region) -> Bool {
  every way in need.ways { way.has(region) }
}

// Whether each need has a way, and has to wake something to use it.
spec fn are_open(needs: [Need]) -> Bool {
  every need in needs {
    not need.ways.is_empty() and every way in need.ways { not way.is_empty() }
  }
}

// Whether each need has a way that wakes none of these regions.
spec fn can_spare(needs: [Need], spared: Regions) -> Bool {
  every need in needs {
    any way in need.ways { not way.has_any(spared) }
  }
}

// A region is undecided while some way would wake it. Each level of the search decides at least
// one.
spec fn is_undecided(needs: [Need], region: Region) -> Bool {
  any need in needs {
    any way in need.ways { way.has(region) }
  }
}

spec fn undecided_count(needs: [Need]) -> Int {
  claim 0 <= result <= max_regions

  range_list(0, max_regions).count(region => is_undecided(needs, region))
}

spec fn is_decided(needs: [Need], set: Regions) -> Bool {
  every region: Region { not (set.has(region) and is_undecided(needs, region)) }
}

spec fn is_within(later: [Need], earlier: [Need]) -> Bool {
  every region: Region {
    if is_undecided(later, region) { is_undecided(earlier, region) }
  }
}

proof fn narrows(earlier: [Need], later: [Need], decided: Regions) {
  require is_within(later, earlier)
    and is_decided(later, decided)
    and not is_decided(earlier, decided)
  claim undecided_count(later) < undecided_count(earlier)
}
