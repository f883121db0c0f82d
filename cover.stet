// Builds a list of transmitters that reaches every target that can be reached, with none to spare.
//
// In each function, `coverage` has the regions that each transmitter reaches.
import ./regions { Region, Regions, has_fewer }
import ./terms/lists {
  all_exist, covers, hears, is_first_of_its_kind, is_needed, is_reachable, is_rising, reaches,
}

// A transmitter is known by its number, which counts from 0 in the order that they were added.
pub type Transmitter = Int

// Returns the transmitters in rising order. One that reaches beyond `allowed` is only used for a
// target that has no other, so the targets are covered whatever the search puts in `allowed`.
pub fn build(coverage: [Regions], targets: Regions, allowed: Regions) -> List<Transmitter> {
  claim all_exist(coverage, result) and is_rising(result)
  claim covers(coverage, result, targets)
  claim every id in result { is_needed(coverage, result, targets, id) }
  claim if is_enough(coverage, targets, allowed) { stay_within(coverage, result, allowed) }
  claim every id in result { is_first_of_its_kind(coverage, id) }

  // Later picks can make an earlier one unnecessary.
  without_spares(coverage, in_order(pick_greedily(coverage, targets, allowed)), targets)
}

// Keeps adding the transmitter that reaches the most targets that are still waiting.
fn pick_greedily(coverage: [Regions], targets: Regions, allowed: Regions) -> List<Transmitter> {
  claim all_exist(coverage, result) and covers(coverage, result, targets)
  claim if is_enough(coverage, targets, allowed) { stay_within(coverage, result, allowed) }
  claim every id in result { is_first_of_its_kind(coverage, id) }

  var picked = List<Transmitter>(), waiting = targets
  loop {
    invariant targets.has_all(waiting)
    invariant if is_enough(coverage, targets, allowed) { stay_within(coverage, picked, allowed) }
    decreases waiting.count()
    invariant every region: Region {
      if targets.has(region) { waiting.has(region) or hears(coverage, picked, region) }
    }

    id = most_useful(coverage, waiting, allowed) else return picked
    picked.push(id)
    proof has_fewer(waiting.difference(coverage[id]), waiting)
    waiting = waiting.difference(coverage[id])
  }
}

// A transmitter that stays within `allowed` beats any that doesn't. A tie goes to the lower number.
fn most_useful(coverage: [Regions], waiting: Regions, allowed: Regions) -> Transmitter? {
  claim if result is some(id) {
    0 <= id < coverage.size and coverage[id].has_any(waiting)
  } else {
    every reached in coverage { not reached.has_any(waiting) }
  }

  claim if result is some(id) {
    is_first_of_its_kind(coverage, id)
      and (allowed.has_all(coverage[id]) or every reached in coverage {
        not (reached.has_any(waiting) and allowed.has_all(reached))
      })
  }

  var best: Transmitter? = none, best_merit = (false, 0)
  for id, reached in coverage {
    invariant if best is some(leader) {
      0 <= leader < id
        and coverage[leader].has_any(waiting)
        and is_first_of_its_kind(coverage, leader)
        and best_merit
          == (allowed.has_all(coverage[leader]), coverage[leader].intersection(waiting).count())
    }

    invariant every done in coverage[..id] {
      if done.has_any(waiting) {
        best is not none
          and (allowed.has_all(done), done.intersection(waiting).count()) <= best_merit
      }
    }

    if not reached.has_any(waiting) { continue }
    merit = (allowed.has_all(reached), reached.intersection(waiting).count())
    if best is none or merit > best_merit { (best, best_merit) = (id, merit) }
  }

  best
}

// Goes through the transmitters in the order given, and drops each one that's spare by its turn.
// One pass is enough, since dropping a transmitter never makes another one less needed.
pub fn without_spares(
  coverage: [Regions],
  picked: [Transmitter],
  targets: Regions,
) -> List<Transmitter> {
  proved require all_exist(coverage, picked)
  claim all_exist(coverage, result) and every id in result { picked.has(id) }
  claim if is_rising(picked) { is_rising(result) }
  claim every region: Region {
    if targets.has(region) and hears(coverage, picked, region) { hears(coverage, result, region) }
  }

  claim every id in result { is_needed(coverage, result, targets, id) }
  claim were_needed_in_turn(coverage, picked, result, targets)

  heard_from = reach_from_each(coverage, picked)
  var kept = List<Transmitter>(), heard = Regions {}
  for at, id in picked {
    invariant every region: Region { heard.has(region) == hears(coverage, kept, region) }

    // No target that heard the alert loses it.
    invariant every region: Region {
      if targets.has(region) and hears(coverage, picked, region) {
        heard.has(region) or heard_from[at].has(region)
      }
    }

    // One that's kept stays needed, whichever of the rest are kept too.
    invariant every done in kept { is_needed(coverage, kept + picked[at..], targets, done) }
    invariant every done in kept {
      any turn in 0..at {
        picked[turn] == done and is_needed(coverage, kept + picked[turn..], targets, done)
      }
    }

    reached = reached_by(coverage, id)
    if heard.union(heard_from[at + 1]).has_all(reached.intersection(targets)) { continue }
    kept.push(id)
    heard = heard.union(reached)
  }

  kept
}

// Returns the regions that hear the transmitters from each position on.
fn reach_from_each(coverage: [Regions], ids: [Transmitter]) -> List<Regions> {
  proved require all_exist(coverage, ids)
  claim result.size == ids.size + 1
  claim every at, heard in result {
    every region: Region { heard.has(region) == hears(coverage, ids[at..], region) }
  }

  var heard_from = List.filled(ids.size + 1, Regions {})
  for at, id in reverse ids {
    heard_from[at] = heard_from[at + 1].union(reached_by(coverage, id))
  }

  heard_from
}

// Returns the regions that hear at least one of the transmitters.
pub fn reach(coverage: [Regions], ids: [Transmitter]) -> Regions {
  proved require all_exist(coverage, ids)
  claim every region: Region { result.has(region) == hears(coverage, ids, region) }

  var heard = Regions {}
  for id in ids { heard = heard.union(reached_by(coverage, id)) }

  heard
}

// Callers prove that the transmitter exists. A plain index would still leave a guard, which an
// importer's `must not panic` refuses.
pub fn reached_by(coverage: [Regions], id: Transmitter) -> Regions {
  proved require 0 <= id < coverage.size
  claim result == coverage[id]

  coverage.get(id) else Regions {}
}

// Returns those of the regions that no transmitter reaches.
pub fn out_of_reach(coverage: [Regions], wanted: Regions) -> Regions {
  claim every region: Region {
    result.has(region) == (wanted.has(region) and not is_reachable(coverage, region))
  }

  var unreached = wanted
  for reached in coverage {
    if unreached.is_empty() { break }
    unreached = unreached.difference(reached)
  }

  unreached
}

// Returns the same transmitters in rising order, with each of them once.
pub fn in_order(ids: [Transmitter]) -> List<Transmitter> {
  claim is_rising(result)
  claim every id: Transmitter { result.has(id) == ids.has(id) }

  var ordered = ids.sorted()
  ordered.dedup()
  ordered
}

// Returns those of `ids` that aren't in `kept`, in rising order and with each of them once.
pub fn left_out(ids: [Transmitter], kept: [Transmitter]) -> List<Transmitter> {
  claim is_rising(result)
  claim every id: Transmitter { result.has(id) == (ids.has(id) and not kept.has(id)) }

  in_order(ids.filter(id => not kept.has(id)))
}

// The claims are written in terms of these definitions, and those of terms/lists.stet.

proof fn rises_throughout(ids: [Transmitter]) {
  require is_rising(ids)
  claim every later in 0..ids.size {
    every at in 0..later { ids[at] < ids[later] }
  }
}

pub proof fn has_one_order(ids: [Transmitter], others: [Transmitter]) {
  require is_rising(ids) and is_rising(others)
  require every id in ids { others.has(id) }
  require every id in others { ids.has(id) }
  claim ids == others

  rises_throughout(ids)
  rises_throughout(others)

  // Two sorted lists with the same members are the same list.
  same_members_sorted(ids, others, (id, other) => id < other)
}

pub spec fn were_needed_in_turn(
  coverage: [Regions],
  queue: [Transmitter],
  kept: [Transmitter],
  targets: Regions,
) -> Bool {
  opaque
  every id in kept { was_needed_in_turn(coverage, queue, kept, targets, id) }
}

// Whether the transmitter is needed even with all that come after it in the queue.
pub spec fn was_needed_in_turn(
  coverage: [Regions],
  queue: [Transmitter],
  kept: [Transmitter],
  targets: Regions,
  id: Transmitter,
) -> Bool {
  any turn in 0..queue.size {
    queue[turn] == id and is_needed(coverage, kept + queue[turn..], targets, id)
  }
}

// The order of a list, and its repeats, make no difference.
pub proof fn same_members(
  coverage: [Regions],
  ids: [Transmitter],
  others: [Transmitter],
  targets: Regions,
) {
  require every id in ids { others.has(id) }
  require every id in others { ids.has(id) }
  claim all_exist(coverage, ids) == all_exist(coverage, others)
  claim every region: Region {
    hears(coverage, ids, region) == hears(coverage, others, region)
  }

  claim every id in others {
    if is_needed(coverage, ids, targets, id) { is_needed(coverage, others, targets, id) }
  }
}

pub proof fn still_needed(
  coverage: [Regions],
  ids: [Transmitter],
  fewer: [Transmitter],
  targets: Regions,
  id: Transmitter,
) {
  require is_needed(coverage, ids, targets, id) and every other in fewer { ids.has(other) }
  claim is_needed(coverage, fewer, targets, id)
}

// Whether the region can be reached without waking any beyond `allowed`.
pub spec fn is_reachable_within(coverage: [Regions], allowed: Regions, region: Region) -> Bool {
  any reached in coverage { reached.has(region) and allowed.has_all(reached) }
}

pub spec fn is_enough(coverage: [Regions], targets: Regions, allowed: Regions) -> Bool {
  every region: Region {
    if targets.has(region) and is_reachable(coverage, region) {
      is_reachable_within(coverage, allowed, region)
    }
  }
}

// Whether the targets can be reached within `spill` and the free regions, and no part of `spill`
// would do.
pub spec fn is_just_enough(
  coverage: [Regions],
  targets: Regions,
  free: Regions,
  spill: Regions,
) -> Bool {
  is_enough(coverage, targets, free.union(spill)) and every part: Regions {
    if spill.has_all(part) and is_enough(coverage, targets, free.union(part)) {
      part.has_all(spill)
    }
  }
}

pub proof fn reach_is_enough(
  coverage: [Regions],
  targets: Regions,
  ids: [Transmitter],
  allowed: Regions,
) {
  require covers(coverage, ids, targets)
  require every region: Region {
    if hears(coverage, ids, region) { allowed.has(region) }
  }

  claim is_enough(coverage, targets, allowed)
}

pub proof fn stays_enough(coverage: [Regions], targets: Regions, allowed: Regions, other: Regions) {
  require is_enough(coverage, targets, allowed)
  require every reached in coverage { other.has_all(reached) or not allowed.has_all(reached) }
  claim is_enough(coverage, targets, other)
}

pub proof fn only_usable_matter(
  coverage: [Regions],
  usable: [Regions],
  targets: Regions,
  allowed: Regions,
  part: Regions,
) {
  require is_enough(coverage, targets, allowed) and allowed.has_all(part)
  require every reached in usable { coverage.has(reached) }
  require every reached in coverage { usable.has(reached) or not allowed.has_all(reached) }
  claim is_enough(usable, targets, part) == is_enough(coverage, targets, part)
}

pub spec fn stay_within(coverage: [Regions], ids: [Transmitter], allowed: Regions) -> Bool {
  every id in ids { 0 <= id < coverage.size and allowed.has_all(coverage[id]) }
}

pub proof fn wakes_within(
  coverage: [Regions],
  ids: [Transmitter],
  targets: Regions,
  spill: Regions,
  outside: Regions,
) {
  require stay_within(coverage, ids, targets.union(spill))
  require every region: Region {
    outside.has(region) == (hears(coverage, ids, region) and not targets.has(region))
  }

  claim spill.has_all(outside)
}
