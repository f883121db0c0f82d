// What the targets still need, and how that changes as the search wakes and spares regions.
part of search

// The ways to reach one target. Each is the set of outside regions that a transmitter would wake,
// less those that are already woken. A need is met as soon as one of its ways is empty.
type Need { ways: List<Regions> }

// Leaves out the targets that can't be reached, and those that can be reached within `free`.
fn needs_of(coverage: [Regions], unserved: Regions, free: Regions) -> List<Need> {
  claim are_open(result) and is_decided(result, free)
  claim every spill: Regions {
    meets_all(spill, result) == is_enough(coverage, unserved, free.union(spill))
  }

  var needs = List<Need>()
  listed = unserved.list()
  for at, target in listed {
    invariant is_decided(needs, free)
    invariant every spill: Regions {
      meets_all(spill, needs) == every done in listed[..at] {
        if is_reachable(coverage, done) { is_reachable_within(coverage, free.union(spill), done) }
      }
    }

    ways = ways_to(coverage, free, target)
    if not ways.is_empty() and not ways.any(way => way.is_empty()) {
      needs.push(Need { ways: without_supersets(ways) })
    }
  }

  needs
}

fn ways_to(coverage: [Regions], free: Regions, target: Region) -> List<Regions> {
  claim result.is_empty() == not is_reachable(coverage, target)
  claim every way in result { not way.has_any(free) }
  claim every spill: Regions {
    has_way(spill, result) == is_reachable_within(coverage, free.union(spill), target)
  }

  coverage.filter(reached => reached.has(target)).map(way => way.difference(free))
}

// A way that wakes all that another one does is never the better of the two.
fn without_supersets(take ways: List<Regions>) -> List<Regions> {
  claim result.is_empty() == (old ways).is_empty() and every way in result { (old ways).has(way) }
  claim every spill: Regions { has_way(spill, result) == has_way(spill, old ways) }

  ways.sort_by_int(way => way.count())
  var kept = List<Regions>()
  for at, way in ways {
    invariant every spill: Regions { has_way(spill, kept) == has_way(spill, ways[..at]) }

    if not kept.any(smaller => way.has_all(smaller)) { kept.push(way) }
  }

  kept
}

// Spares each region that the needs can do without, starting with the heaviest.
fn trimmed(spill: Regions, needs: [Need], weights: Weights) -> Regions {
  proved require meets_all(spill, needs)
  claim spill.has_all(result) and just_meets_all(result, needs)

  var kept = spill
  heaviest_first = spill.list().sorted_by(region => -weights[region])
  for at, region in heaviest_first {
    invariant spill.has_all(kept) and meets_all(kept, needs)
    invariant every part: Regions {
      if kept.has_all(part) and meets_all(part, needs) {
        every done in heaviest_first[..at] { part.has(done) == kept.has(done) }
      }
    }

    fewer = kept.difference(Regions.only(region))
    if are_met(fewer, needs) { kept = fewer }
  }

  kept
}

fn are_met(spill: Regions, needs: [Need]) -> Bool {
  claim result == meets_all(spill, needs)
  claim if not result {
    every part: Regions { not (spill.has_all(part) and meets_all(part, needs)) }
  }

  needs.all(need => need.ways.any(way => spill.has_all(way)))
}

// Drops the ways that weigh `room` or more.
fn keep_ways_under(edit needs: List<Need>, weights: Weights, room: Int) {
  claim needs.size == old needs.size and every at, need in needs {
    every way in need.ways { (old needs)[at].ways.has(way) }
  }

  claim every spill: Regions {
    if meets_all(spill, needs) { meets_all(spill, old needs) }
  }

  claim every spill: Regions {
    if meets_all(spill, old needs) and weight_of(weights, spill) < room { meets_all(spill, needs) }
  }

  for edit need in needs { need.ways.retain(way => weigh(weights, way) < room) }
}

// Returns the regions to decide next, and whether they have to be woken. If not, it's one region
// that can be either woken or spared.
fn next_to_decide(needs: [Need], weights: Weights) -> (Regions, Bool) {
  proved require are_open(needs) and not needs.is_empty()
  claim not is_decided(needs, result.0)
  claim result.1 or can_spare(needs, result.0)
  claim every spill: Regions {
    if meets_all(spill, needs) {
      spill.has_all(result.0) or (not result.1 and not spill.has_any(result.0))
    }
  }

  forced = unavoidable(needs)
  if forced.is_empty() and most_wanted(needs, weights) is some(region) {
    return (Regions.only(region), false)
  }

  (forced, true)
}

// Returns the regions that some need can't be met without.
fn unavoidable(needs: [Need]) -> Regions {
  proved require are_open(needs)
  claim every region: Region {
    if result.has(region) { is_undecided(needs, region) }
  }

  claim every region: Region {
    result.has(region) == any need in needs { depends_on(need, region) }
  }

  var forced = Regions {}
  for need in needs {
    var common = Regions.all()
    for way in need.ways { common = common.intersection(way) }
    prove every region: Region { common.has(region) == depends_on(need, region) }
    prove need.ways[0].has_all(common)
    forced = forced.union(common)
  }

  forced
}

// Picks the region to branch on: a heavy one that many needs lean on. The choice only affects
// speed.
fn most_wanted(needs: [Need], weights: Weights) -> Region? {
  proved require are_open(needs)
  claim if result is some(region) { is_undecided(needs, region) } else { needs.is_empty() }

  var demand = [0.0; max_regions], wanted = Regions {}
  for at, need in needs {
    invariant at == 0 or not wanted.is_empty()
    invariant every region: Region {
      if wanted.has(region) { is_undecided(needs, region) }
    }

    for done, way in need.ways {
      invariant done == 0 or not wanted.is_empty()

      share = 1.0 / (F64(need.ways.size) * F64(way.count()))
      way.each(region => { demand[region] += share * F64(weights[region]) })
      wanted = wanted.union(way)
    }
  }

  // There's always a need, so this never returns none. But a panic here, even one that's proved not
  // to happen, would be refused by an importer's `must not panic`.
  var most = try wanted.pop_first()
  while wanted.pop_first() is some(region) {
    decreases wanted.count()
    invariant every other: Region {
      if wanted.has(other) { is_undecided(needs, other) }
    }

    if demand[region] > demand[most] { most = region }
  }

  most
}

fn after_waking(needs: [Need], woken: Regions) -> List<Need> {
  proved require are_open(needs)
  claim are_open(result) and is_within(result, needs) and is_decided(result, woken)
  claim every spill: Regions {
    if meets_all(spill, needs) { meets_all(spill.difference(woken), result) }
  }

  claim every spill: Regions {
    if spill.has_all(woken) and meets_all(spill, result) { meets_all(spill, needs) }
  }

  var rest = List<Need>()
  for at, need in needs {
    // The woken regions are gone from every way, and no way is left empty.
    invariant are_open(rest) and is_within(rest, needs) and is_decided(rest, woken)

    // No answer is lost, and none is gained.
    invariant every spill: Regions {
      if meets_all(spill, needs) { meets_all(spill.difference(woken), rest) }
    }

    invariant every spill: Regions {
      if spill.has_all(woken) and meets_all(spill, rest) { meets_all(spill, needs[..at]) }
    }

    if need.ways.any(way => woken.has_all(way)) { continue }
    rest.push(need.after_waking(woken))
  }

  rest
}

fn Need.after_waking(self, woken: Regions) -> Need {
  claim result.ways.size == @ways.size
  claim if not has_way(woken, @ways) {
    every way in result.ways { not way.is_empty() }
  }

  claim every way in result.ways {
    not way.has_any(woken) and any whole in @ways { whole.has_all(way) }
  }

  claim every spill: Regions {
    if has_way(spill, @ways) { has_way(spill.difference(woken), result.ways) }
  }

  claim every spill: Regions {
    if spill.has_all(woken) and has_way(spill, result.ways) { has_way(spill, @ways) }
  }

  Need { ways: @ways.map(way => way.difference(woken)) }
}

fn after_sparing(needs: [Need], spared: Regions) -> List<Need> {
  proved require are_open(needs) and can_spare(needs, spared)

  claim are_open(result) and is_within(result, needs) and is_decided(result, spared)
  claim every spill: Regions {
    if meets_all(spill, result) { meets_all(spill, needs) }
  }

  claim every spill: Regions {
    if meets_all(spill, needs) and not spill.has_any(spared) { meets_all(spill, result) }
  }

  needs.map(need => Need { ways: need.ways.filter(way => not way.has_any(spared)) })
}

// The claims are written in terms of these definitions.

// Whether waking these regions opens one of the ways.
spec fn has_way(spill: Regions, ways: [Regions]) -> Bool {
  any way in ways { spill.has_all(way) }
}

spec fn meets_all(spill: Regions, needs: [Need]) -> Bool {
  every need in needs { has_way(spill, need.ways) }
}

// Whether the regions meet the needs, and no smaller part of them does.
spec fn just_meets_all(spill: Regions, needs: [Need]) -> Bool {
  opaque
  meets_all(spill, needs) and every part: Regions {
    if spill.has_all(part) and meets_all(part, needs) { part.has_all(spill) }
  }
}

// Whether nothing that meets the needs weighs less.
spec fn is_lightest_answer(answer: Regions, needs: [Need], weights: Weights) -> Bool {
  every spill: Regions {
    if meets_all(spill, needs) { weight_of(weights, answer) <= weight_of(weights, spill) }
  }
}

spec fn depends_on(need: Need, region: Region) -> Bool {
  every way in need.ways { way.has(region) }
}

// Whether each need has a way, and has to wake something to use it.
spec fn are_open(needs: [Need]) -> Bool {
  every need in needs {
    not need.ways.is_empty() and every way in need.ways { not way.is_empty() }
  }
}

// Whether each need has a way that wakes none of these regions.
spec fn can_spare(needs: [Need], spared: Regions) -> Bool {
  every need in needs {
    any way in need.ways { not way.has_any(spared) }
  }
}

// A region is undecided while some way would wake it. Each level of the search decides at least
// one.
spec fn is_undecided(needs: [Need], region: Region) -> Bool {
  any need in needs {
    any way in need.ways { way.has(region) }
  }
}

spec fn undecided_count(needs: [Need]) -> Int {
  claim 0 <= result <= max_regions

  range_list(0, max_regions).count(region => is_undecided(needs, region))
}

spec fn is_decided(needs: [Need], set: Regions) -> Bool {
  every region: Region { not (set.has(region) and is_undecided(needs, region)) }
}

spec fn is_within(later: [Need], earlier: [Need]) -> Bool {
  every region: Region {
    if is_undecided(later, region) { is_undecided(earlier, region) }
  }
}

proof fn has_undecided(needs: [Need]) {
  require are_open(needs) and not needs.is_empty()
  claim undecided_count(needs) > 0

  if needs[0].ways[0].first() is some(extra) {
    counts_fewer(_ => false, region => is_undecided(needs, region), extra)
  }
}

proof fn narrows(earlier: [Need], later: [Need], decided: Regions) {
  require is_within(later, earlier)
    and is_decided(later, decided)
    and not is_decided(earlier, decided)
  claim undecided_count(later) < undecided_count(earlier)

  prove every extra: Region {
    if decided.has(extra) and is_undecided(earlier, extra) {
      undecided_count(later) < undecided_count(earlier)
    }
  } by {
    counts_fewer(
      region => is_undecided(later, region),
      region => is_undecided(earlier, region),
      extra,
    )
  }
}
