// Works out the least that meeting the needs could weigh, so that the search can skip a branch.
part of search

type Tolls = Int where it >= 0

// A lower bound, found by dual ascent. Any set of regions that meets the needs weighs at least
// `tolls` plus what's `unpaid` of its own regions. `paid` has the regions with nothing left unpaid.
type Bound { tolls: Tolls, unpaid: Weights, paid: Regions }

spec fn Bound.holds(self, needs: [Need], weights: Weights) -> Bool {
  every spill: Regions {
    if meets_all(spill, needs) {
      @tolls + weight_of(@unpaid, spill) <= weight_of(weights, spill)
    }
  }
}

spec fn Bound.is_paid_off(self) -> Bool {
  every region: Region {
    if @paid.has(region) { @unpaid[region] == 0 }
  }
}

// Charges tolls until the paid regions meet every need. Returns none if the tolls reach `limit`.
fn lower_bound(needs: [Need], weights: Weights, limit: Int) -> Bound? {
  require limit <= max_total_weight
  proved require are_open(needs)
  claim if needs.is_empty() {
    result is some(bound) and bound.tolls == 0 and bound.paid.is_empty()
  }

  claim if result is some(bound) {
    0 <= bound.tolls <= max(limit, 0)
      and bound.holds(needs, weights)
      and bound.is_paid_off()
      and meets_all(bound.paid, needs)
  } else {
    every spill: Regions {
      if meets_all(spill, needs) { limit <= weight_of(weights, spill) }
    }
  }

  var bound = Bound { tolls: 0, unpaid: weights, paid: Regions {} }
  for at, need in needs {
    // The prover can find this for itself, but slowly.
    invariant 0 <= bound.tolls <= max(limit, 0)
      and bound.holds(needs, weights)
      and bound.is_paid_off()
      and meets_all(bound.paid, needs[..at])

    while bound.gates(need) is some(gates) {
      decreases max_regions - bound.paid.count()
      invariant 0 <= bound.tolls <= max(limit, 0)
        and bound.holds(needs, weights)
        and bound.is_paid_off()
        and meets_all(bound.paid, needs[..at])

      prove every spill: Regions {
        if meets_all(spill, needs) { spill.has_any(gates) }
      }

      spec paid_before = bound.paid
      prove not gates.is_empty() by { prove need.ways[0].has_any(gates) }
      bound.charge(gates)

      // Every answer has a gate, so it pays the toll.
      prove bound.holds(needs, weights)
      prove meets_all(bound.paid, needs[..at])
      proof has_fewer(paid_before, bound.paid)
      if bound.tolls >= limit { return none }
    }
  }

  bound
}

// Returns unpaid regions such that each of the need's ways has one, or none if a way is all paid.
fn Bound.gates(self, need: Need) -> Regions? {
  claim if result is some(gates) {
    not @paid.has_any(gates) and every way in need.ways { way.has_any(gates) }
  } else {
    has_way(@paid, need.ways)
  }

  var gates = Regions {}
  for at, way in need.ways {
    invariant not @paid.has_any(gates) and every done in need.ways[..at] { done.has_any(gates) }

    if way.has_any(gates) { continue }

    // The region with the most left to pay allows the highest toll.
    var open = way.difference(@paid)
    var gate = try open.pop_first()
    while open.pop_first() is some(region) {
      decreases open.count()
      invariant way.has(gate) and not @paid.has(gate) and way.difference(@paid).has_all(open)

      if @unpaid[region] > @unpaid[gate] { gate = region }
    }

    gates = gates.union(Regions.only(gate))
  }

  gates
}

// Every answer wakes at least one of the gates, so a toll that comes off all their weights can be
// counted once.
fn Bound.charge(edit self, gates: Regions) {
  require @tolls <= max_total_weight
  proved require @is_paid_off()
  claim @tolls >= old @tolls
  claim @is_paid_off() and @paid.has_all(old @paid)
  claim if not gates.is_empty() { @paid.has_any(gates) }
  claim every spill: Regions {
    if spill.has_any(gates) {
      @tolls + weight_of(@unpaid, spill) <= old @tolls + weight_of(old @unpaid, spill)
    }
  }

  toll = least_weight(@unpaid, gates)
  @tolls += toll
  var rest = gates
  while rest.pop_first() is some(gate) {
    decreases rest.count()
    invariant gates.has_all(rest)
    invariant every region: Region {
      if gates.has(region) and not rest.has(region) {
        @unpaid[region] == (old @unpaid)[region] - toll
          and @paid.has(region) == ((old @paid).has(region) or @unpaid[region] == 0)
      } else {
        @unpaid[region] == (old @unpaid)[region] and @paid.has(region) == (old @paid).has(region)
      }
    }

    // No gate has less unpaid than the toll. But an importer's `must not panic` can't use that, and
    // would refuse the guard on a plain subtraction.
    if @unpaid[gate] > toll {
      @unpaid[gate] -= toll
    } else {
      @unpaid[gate] = 0
      @paid = @paid.union(Regions.only(gate))
    }
  }

  prove every spill: Regions {
    if spill.has_any(gates) {
      weight_of(@unpaid, spill) + toll <= weight_of(old @unpaid, spill)
    }
  } by {
    if spill.intersection(gates).first() is some(gate) {
      pays_toll(old @unpaid, @unpaid, gate, toll, spill)
    }
  }
}
