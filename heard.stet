// Puts the regions that haven't heard the warning before those that have.
part of search

// Finds the outside regions to reach, so that the `unserved` targets hear the warning. Those that
// haven't `heard` weigh as little as they can, and the others then do too.
pub fn quietest_spill(
  coverage: [Regions],
  unserved: Regions,
  targets: Regions,
  heard: Regions,
  weights: Weights,
  edit budget: Budget,
) -> Regions {
  claim is_just_enough(coverage, unserved, targets, result)
  claim if not budget.was_cut_short {
    every rival: Regions {
      if is_enough(coverage, unserved, targets.union(heard).union(rival)) {
        weight_of(weights, result.difference(heard)) <= weight_of(weights, rival)
      }
    }
  }

  claim if not budget.was_cut_short {
    every rival: Regions {
      if is_enough(coverage, unserved, targets.union(rival))
          and result.union(heard).has_all(rival) {
        weight_of(weights, result) <= weight_of(weights, rival)
      }
    }
  }

  claim budget.is_left_of(old budget, Search.prune.calls.size)
    and budget.stays_cut_short(old budget)
  claim every Search.offer(searcher, offered) returned _ {
    if searcher.turn_area is some(area) {
      weight_of(weights, result.difference(heard).intersection(area)) <= weight_of(weights, offered)
    }
  }

  // The regions that have heard are free to the first search, so they can't link its areas. The
  // second spares what it can of them, with the steps that are left.
  newly = lightest_spill(coverage, unserved, targets.union(heard), weights, edit budget)
  allowed = targets.union(heard).union(newly)
  again =
    lightest_spill_within(coverage, unserved, targets.union(newly), allowed, weights, edit budget)

  spill = newly.union(again)
  proof is_just_enough_together(coverage, unserved, targets, heard, newly, again)
  prove every rival: Regions {
    if not budget.was_cut_short
        and is_enough(coverage, unserved, targets.union(rival))
        and spill.union(heard).has_all(rival) {
      weight_of(weights, spill) <= weight_of(weights, rival)
    }
  } by {
    wakes_them_all(coverage, unserved, targets, heard, newly, rival)
    rest = rival.difference(newly)
    prove weight_of(weights, again) <= weight_of(weights, rest)
    weighs_part_and_rest(weights, rival, newly)
    union_weighs_no_more(weights, newly, again)
  }

  // The second search's areas have none of the newly woken regions.
  prove every area: Regions {
    if not area.has_any(targets.union(newly)) { weight_of(weights, newly.intersection(area)) == 0 }
  }

  spill
}

// Works as `lightest_spill` does, but only with the transmitters that stay within `allowed`.
fn lightest_spill_within(
  coverage: [Regions],
  unserved: Regions,
  free: Regions,
  allowed: Regions,
  weights: Weights,
  edit budget: Budget,
) -> Regions {
  proved require is_enough(coverage, unserved, allowed) and allowed.has_all(free)
  claim allowed.has_all(result) and is_just_enough(coverage, unserved, free, result)
  claim if not budget.was_cut_short {
    every rival: Regions {
      if allowed.has_all(rival) and is_enough(coverage, unserved, free.union(rival)) {
        weight_of(weights, result) <= weight_of(weights, rival)
      }
    }
  }

  claim budget.is_left_of(old budget, Search.prune.calls.size)
    and budget.stays_cut_short(old budget)

  // This can't fail. The top of search.stet says what `if succeeds` is for.
  claim if succeeds {
    every Search.offer(searcher, _) returned _ {
      if searcher.turn_area is some(area) { not area.has_any(free) }
    }
  }

  if free.has_all(allowed) { return Regions {} }

  usable = coverage.filter(reached => allowed.has_all(reached))
  found = lightest_spill(usable, unserved, free, weights, edit budget)
  prove every part: Regions {
    if allowed.has_all(part) {
      is_enough(usable, unserved, free.union(part))
        == is_enough(coverage, unserved, free.union(part))
    }
  } by {
    cover.only_usable_matter(coverage, usable, unserved, allowed, free.union(part))
  }

  proof keeps_within(usable, unserved, free, allowed, found)
  found
}

// A spill with nothing to spare has no region that's free, or that no transmitter reaches.
proof fn keeps_within(
  coverage: [Regions],
  unserved: Regions,
  free: Regions,
  allowed: Regions,
  spill: Regions,
) {
  require is_just_enough(coverage, unserved, free, spill)
  require every reached in coverage { allowed.has_all(reached) }

  spec part = spill.intersection(allowed).difference(free)
  claim allowed.has_all(spill) and not free.has_any(spill)

  cover.stays_enough(coverage, unserved, free.union(spill), free.union(part))

  // That part would do, so it's all of the spill.
  prove spill.has_all(part) and part.has_all(spill)
}

// An answer that newly wakes no other regions than `newly` has to wake them all, so the rest of it
// is an answer for the second search.
proof fn wakes_them_all(
  coverage: [Regions],
  unserved: Regions,
  targets: Regions,
  heard: Regions,
  newly: Regions,
  woken: Regions,
) {
  require is_just_enough(coverage, unserved, targets.union(heard), newly)
  require is_enough(coverage, unserved, targets.union(woken)) and newly.union(heard).has_all(woken)

  spec rest = targets.union(newly).union(woken.difference(newly))
  claim woken.has_all(newly) and is_enough(coverage, unserved, rest)
  claim targets.union(heard).union(newly).has_all(woken.difference(newly))

  spec part = woken.intersection(newly)
  cover.stays_enough(coverage, unserved, targets.union(woken), targets.union(heard).union(part))
  cover.stays_enough(coverage, unserved, targets.union(woken), rest)
}

// If neither search's answer has a region to spare, nor do the two together.
proof fn is_just_enough_together(
  coverage: [Regions],
  unserved: Regions,
  targets: Regions,
  heard: Regions,
  newly: Regions,
  again: Regions,
) {
  require is_just_enough(coverage, unserved, targets.union(heard), newly)
  require is_just_enough(coverage, unserved, targets.union(newly), again)
  require targets.union(heard).union(newly).has_all(again)

  spec spill = newly.union(again)
  claim is_just_enough(coverage, unserved, targets, spill)
  claim spill.difference(heard) == newly and newly.union(heard) == spill.union(heard)

  keeps_within(coverage, unserved, targets.union(heard), Regions.all(), newly)
  keeps_within(coverage, unserved, targets.union(newly), Regions.all(), again)
  regions.are_equal(spill.difference(heard), newly)
  regions.are_equal(newly.union(heard), spill.union(heard))
  regions.are_equal(targets.union(newly).union(again), targets.union(spill))
  prove every part: Regions {
    if spill.has_all(part) and is_enough(coverage, unserved, targets.union(part)) {
      part.has_all(spill)
    }
  } by {
    wakes_them_all(coverage, unserved, targets, heard, newly, part)
  }
}
