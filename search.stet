// Finds the lightest set of outside regions that the alert has to be allowed into.
//
// This is red-blue set cover, which is NP-hard, and it's solved by branch and bound. Each step
// takes an outside region, and tries both waking it and sparing it. So the search is at most 128
// levels deep, however many transmitters there are.
import u128
import ./cover { is_enough, is_reachable, is_reachable_within }
import ./regions { Region, Regions, max_regions }
import ./weights {
  TotalWeight, Weights, joins, least_weight, more_weighs_more, pays_toll, splits, weigh, weight_of,
}

// The ways to reach one target. Each is the set of outside regions that a transmitter would wake,
// less those that are already woken. A need is met as soon as one of its ways is empty.
type Need { ways: List<Regions> }

type Search {
  weights: Weights,
  best: Regions,
  best_weight: TotalWeight,
  steps_left: Size?,
  was_cut_short: Bool = false,
}
  claim @best_weight == weight_of(@weights, @best)

// Every target that can be reached has a transmitter that wakes no outside region beyond `spill`.
// No lighter set would do, unless the search was cut short.
pub data Found { spill: Regions, was_cut_short: Bool }

pub fn lightest_spill(
  coverage: [Regions],
  targets: Regions,
  weights: Weights,
  max_steps: Size?,
) -> Found {
  claim is_enough(coverage, targets, targets.union(result.spill))
  claim if not result.was_cut_short {
    every rival: Regions {
      if is_enough(coverage, targets, targets.union(rival)) {
        weight_of(weights, result.spill) <= weight_of(weights, rival)
      }
    }
  }

  claim if max_steps is none { not result.was_cut_short }

  best = Regions { mask: u128.max_value }.difference(targets)
  var search = Search { weights, best, best_weight: weigh(weights, best), steps_left: max_steps }
  search.explore(needs_of(coverage, targets), Regions {})
  Found { spill: search.best, was_cut_short: search.was_cut_short }
}

// Leaves out the targets that can't be reached, and those that can be reached for nothing.
fn needs_of(coverage: [Regions], targets: Regions) -> List<Need> {
  claim every spill: Regions {
    meets_all(spill, result) == is_enough(coverage, targets, targets.union(spill))
  }

  var needs = List<Need>()
  listed = targets.list()
  for at, target in listed {
    invariant every spill: Regions {
      meets_all(spill, needs) == every done in listed[..at] {
        if is_reachable(coverage, done) {
          is_reachable_within(coverage, targets.union(spill), done)
        }
      }
    }

    ways = ways_to(coverage, targets, target)
    if not ways.is_empty() and not ways.any(way => way.is_empty()) {
      needs.push(Need { ways: without_supersets(ways) })
    }
  }

  needs
}

fn ways_to(coverage: [Regions], targets: Regions, target: Region) -> List<Regions> {
  claim result.is_empty() == not is_reachable(coverage, target)
  claim every spill: Regions {
    has_way(spill, result) == is_reachable_within(coverage, targets.union(spill), target)
  }

  coverage.filter(reached => reached.has(target)).map(way => way.difference(targets))
}

// A way that wakes all that another one does is never the better of the two.
fn without_supersets(take ways: List<Regions>) -> List<Regions> {
  claim every spill: Regions { has_way(spill, result) == has_way(spill, old ways) }

  ways.sort_by_int(way => way.count())
  var kept = List<Regions>()
  for at, way in ways {
    invariant every spill: Regions { has_way(spill, kept) == has_way(spill, ways[..at]) }

    if not kept.any(smaller => way.has_all(smaller)) { kept.push(way) }
  }

  kept
}

// Looks for a way to meet the needs that weighs less, along with `woken`, than the best so far.
fn Search.explore(edit self, take needs: List<Need>, woken: Regions) {
  claim @weights == old @weights and @best_weight <= old @best_weight
  claim if old @was_cut_short { @was_cut_short }
  claim if old @steps_left is none { @steps_left is none and @was_cut_short == old @was_cut_short }

  // A new best is a real answer.
  claim @best == old @best or (@best.has_all(woken) and meets_all(@best, old needs))

  // Nothing lighter was passed over.
  claim if not @was_cut_short {
    every spill: Regions {
      if meets_all(spill, old needs) {
        @best_weight <= weight_of(@weights, woken) + weight_of(@weights, spill)
      }
    }
  }

  if not @take_step() { return }

  // The bound is higher if the needs with the fewest ways pay their tolls first.
  needs.sort_by(need => need.ways.size)
  prove every spill: Regions { meets_all(spill, needs) == meets_all(spill, old needs) }
  spent = weigh(@weights, woken)
  bound = lower_bound(needs, @weights, @best_weight - spent) else return
  @offer(woken.union(bound.paid))
  prove meets_all(woken.union(bound.paid), needs)

  // A way costs what's unpaid of its regions on top of the tolls. Each need keeps at least the way
  // that's all paid for.
  room = @best_weight - spent - bound.tolls
  if room <= 0 { return }
  keep_ways_under(edit needs, bound.unpaid, room)
  prove every spill: Regions {
    if meets_all(spill, needs) { meets_all(spill, old needs) }
  }

  prove every spill: Regions {
    if meets_all(spill, old needs) and spent + weight_of(@weights, spill) < @best_weight {
      meets_all(spill, needs)
    }
  }

  forced = unavoidable(needs)
  next = if forced.is_empty() { Regions.only(most_wanted(needs, @weights)) } else { forced }
  prove every spill: Regions {
    if meets_all(spill, needs) {
      spill.has_all(next) or (forced.is_empty() and not spill.has_any(next))
    }
  }

  rest = after_waking(needs, next)

  // allow(may-not-terminate): each level takes at least one of the 128 regions out of every way.
  @explore(rest, woken.union(next))
  proof joins(@weights, woken, next)
  prove every spill: Regions {
    if not @was_cut_short and meets_all(spill, needs) and spill.has_all(next) {
      @best_weight <= spent + weight_of(@weights, spill)
    }
  } by {
    splits(@weights, spill, next)
  }

  prove @best == old @best or (@best.has_all(woken) and meets_all(@best, old needs))
  if forced.is_empty() { @explore(after_sparing(needs, next), woken) }
}

// Returns false if the caller's limit has been reached.
fn Search.take_step(edit self) -> Bool {
  left = @steps_left else return true
  if left == 0 { @was_cut_short = true } else { @steps_left = left - 1 }
  not @was_cut_short
}

fn Search.offer(edit self, spill: Regions) {
  weight = weigh(@weights, spill)
  if weight < @best_weight { (@best, @best_weight) = (spill, weight) }
}

// Drops the ways that weigh `room` or more.
fn keep_ways_under(edit needs: List<Need>, weights: Weights, room: Int) {
  claim every spill: Regions {
    if meets_all(spill, needs) { meets_all(spill, old needs) }
  }

  claim every spill: Regions {
    if meets_all(spill, old needs) and weight_of(weights, spill) < room { meets_all(spill, needs) }
  }

  for edit need in needs { need.ways.retain(way => weigh(weights, way) < room) }
}

// Returns the regions that some need can't be met without.
fn unavoidable(needs: [Need]) -> Regions {
  claim every region: Region {
    result.has(region) == any need in needs { depends_on(need, region) }
  }

  var forced = Regions {}
  for at, need in needs {
    invariant every region: Region {
      forced.has(region) == any done in needs[..at] { depends_on(done, region) }
    }

    var common = need.ways[0]
    for way in need.ways { common = common.intersection(way) }
    prove every region: Region { common.has(region) == depends_on(need, region) }
    forced = forced.union(common)
  }

  forced
}

// Picks the region to branch on: a heavy one that many needs lean on. This only affects speed.
fn most_wanted(needs: [Need], weights: Weights) -> Region {
  var demand = [0.0; max_regions]
  for need in needs {
    for way in need.ways {
      share = 1.0 / (F64(need.ways.size) * F64(way.count()))
      way.each(region => { demand[region] += share * F64(weights[region]) })
    }
  }

  demand.find_max_by(score => score) else panic("there are always 128 scores")
}

fn after_waking(needs: [Need], woken: Regions) -> List<Need> {
  claim every spill: Regions {
    if meets_all(spill, needs) { meets_all(spill.difference(woken), result) }
  }

  claim every spill: Regions {
    if spill.has_all(woken) and meets_all(spill, result) { meets_all(spill, needs) }
  }

  var rest = List<Need>()
  for at, need in needs {
    invariant every spill: Regions {
      if meets_all(spill, needs) { meets_all(spill.difference(woken), rest) }
    }

    invariant every spill: Regions {
      if spill.has_all(woken) and meets_all(spill, rest) { meets_all(spill, needs[..at]) }
    }

    if need.ways.any(way => woken.has_all(way)) { continue }
    rest.push(Need { ways: need.ways.map(way => way.difference(woken)) })
  }

  rest
}

// The region mustn't be unavoidable, so that each need keeps a way.
fn after_sparing(needs: [Need], spared: Regions) -> List<Need> {
  claim every spill: Regions {
    if meets_all(spill, result) { meets_all(spill, needs) }
  }

  claim every spill: Regions {
    if meets_all(spill, needs) and not spill.has_any(spared) { meets_all(spill, result) }
  }

  needs.map(need => Need { ways: need.ways.filter(way => not way.has_any(spared)) })
}

// A lower bound, found by dual ascent. Any set of regions that meets the needs weighs at least
// `tolls` plus what's `unpaid` of its own regions. `paid` has the regions with nothing left unpaid.
type Bound { tolls: Int, unpaid: Weights, paid: Regions }

spec fn Bound.holds(self, needs: [Need], weights: Weights) -> Bool {
  every spill: Regions {
    if meets_all(spill, needs) {
      @tolls + weight_of(@unpaid, spill) <= weight_of(weights, spill)
    }
  }
}

spec fn Bound.is_paid_off(self) -> Bool {
  every region: Region {
    if @paid.has(region) { @unpaid[region] == 0 }
  }
}

// Charges tolls until the paid regions meet every need. Returns none if the tolls reach `limit`.
fn lower_bound(needs: [Need], weights: Weights, limit: Int) -> Bound? {
  claim if result is some(bound) {
    bound.holds(needs, weights) and bound.is_paid_off() and meets_all(bound.paid, needs)
  } else {
    every spill: Regions {
      if meets_all(spill, needs) { limit <= weight_of(weights, spill) }
    }
  }

  var bound = Bound { tolls: 0, unpaid: weights, paid: Regions {} }
  for at, need in needs {
    invariant bound.holds(needs, weights)
      and bound.is_paid_off()
      and meets_all(bound.paid, needs[..at])

    // allow(may-not-terminate): each toll pays off at least one more of the 128 regions.
    while bound.gates(need) is some(gates) {
      invariant bound.holds(needs, weights)
        and bound.is_paid_off()
        and meets_all(bound.paid, needs[..at])

      prove every spill: Regions {
        if meets_all(spill, needs) { spill.has_any(gates) }
      }

      bound.charge(gates)
      if bound.tolls >= limit { return none }
    }
  }

  bound
}

// Returns unpaid regions such that each of the need's ways has one, or none if a way is all paid.
fn Bound.gates(self, need: Need) -> Regions? {
  claim if result is some(gates) {
    not @paid.has_any(gates) and every way in need.ways { way.has_any(gates) }
  } else {
    has_way(@paid, need.ways)
  }

  var gates = Regions {}
  for at, way in need.ways {
    invariant not @paid.has_any(gates) and every done in need.ways[..at] { done.has_any(gates) }

    if way.has_any(gates) { continue }

    // The region with the most left to pay allows the highest toll.
    var open = way.difference(@paid)
    var gate = try open.pop_first()
    while open.pop_first() is some(region) {
      invariant way.has(gate) and not @paid.has(gate) and way.difference(@paid).has_all(open)

      if @unpaid[region] > @unpaid[gate] { gate = region }
    }

    gates = gates.union(Regions.only(gate))
  }

  gates
}

// Every answer wakes at least one of the gates, so a toll that comes off all their weights can be
// counted once.
fn Bound.charge(edit self, gates: Regions) {
  proved require @is_paid_off()
  claim @is_paid_off() and @paid.has_all(old @paid)
  claim if not gates.is_empty() { @paid.has_any(gates) }
  claim every spill: Regions {
    if spill.has_any(gates) {
      @tolls + weight_of(@unpaid, spill) <= old @tolls + weight_of(old @unpaid, spill)
    }
  }

  toll = least_weight(@unpaid, gates)
  @tolls += toll
  var rest = gates
  while rest.pop_first() is some(gate) {
    invariant gates.has_all(rest)
    invariant every region: Region {
      if gates.has(region) and not rest.has(region) {
        @unpaid[region] == (old @unpaid)[region] - toll
          and @paid.has(region) == ((old @paid).has(region) or @unpaid[region] == 0)
      } else {
        @unpaid[region] == (old @unpaid)[region] and @paid.has(region) == (old @paid).has(region)
      }
    }

    @unpaid[gate] -= toll
    if @unpaid[gate] == 0 { @paid = @paid.union(Regions.only(gate)) }
  }

  prove every spill: Regions {
    if spill.has_any(gates) {
      weight_of(@unpaid, spill) + toll <= weight_of(old @unpaid, spill)
    }
  } by {
    if spill.intersection(gates).first() is some(gate) {
      pays_toll(old @unpaid, @unpaid, gate, toll, spill)
    }
  }
}

// Whether waking these regions opens one of the ways.
spec fn has_way(spill: Regions, ways: [Regions]) -> Bool {
  any way in ways { spill.has_all(way) }
}

spec fn meets_all(spill: Regions, needs: [Need]) -> Bool {
  every need in needs { has_way(spill, need.ways) }
}

spec fn depends_on(need: Need, region: Region) -> Bool {
  every way in need.ways { way.has(region) }
}
