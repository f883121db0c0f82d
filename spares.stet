// Decides which of an update's listed transmitters go off.
part of coverage

// Returns the transmitters that stay on and those that are added, in rising order. Of the spare
// ones, the first to go reaches the most people outside the targets, then the most outside regions,
// and then has the higher number.
fn Network.left_on_air(
  self,
  targets: Regions,
  listed: [Transmitter],
  added: [Transmitter],
) -> List<Transmitter> {
  proved require all_exist(@coverage, listed) and all_exist(@coverage, added)
  claim all_exist(@coverage, result) and is_rising(result)
  claim every id in result { listed.has(id) or added.has(id) }
  claim every id in result { is_needed(@coverage, result, targets, id) }
  claim every region: Region {
    if targets.has(region)
        and (hears(@coverage, listed, region) or hears(@coverage, added, region)) {
      hears(@coverage, result, region)
    }
  }

  claim if every id in added { not listed.has(id) } { @keeps_the_quietest(targets, listed, result) }

  ranked = @loudest_first(targets, listed)
  spec by_loudness = ranked  // The queue takes the list, and the proofs still need it.
  queue = ranked + added
  kept = cover.without_spares(@coverage, queue, targets)
  ordered = cover.in_order(kept)
  proof cover.same_members(@coverage, kept, ordered, targets)
  prove every id in ordered { queue.has(id) }
  prove if every id in added { not listed.has(id) } {
    @keeps_the_quietest(targets, listed, ordered)
  } by {
    @loudest_first_keeps_the_quietest(targets, listed, by_loudness, added, kept, ordered)
  }

  ordered
}

fn Network.loudest_first(self, targets: Regions, ids: [Transmitter]) -> List<Transmitter> {
  proved require all_exist(@coverage, ids)
  claim every id: Transmitter { result.has(id) == ids.has(id) }
  claim @is_loudest_first(targets, result)

  weights = @weights()
  var ranked = ids.sorted_by(id => {
    (weigh(weights, cover.reached_by(@coverage, id).difference(targets)), id)
  })

  ranked.reverse()
  prove every id in ids {
    weight_of(weights, @coverage[id].difference(targets))
      == @people_woken(targets, [id]) * person_weight + @regions_woken(targets, [id])
  } by {
    @counts_the_woken(targets, [id], @coverage[id].difference(targets))
  }

  ranked
}

// The claims are written in terms of these definitions.

spec fn Network.is_loudest_first(self, targets: Regions, ids: [Transmitter]) -> Bool {
  opaque
  every later in 0..ids.size {
    every at in 0..later { not @is_louder(targets, ids[later], ids[at]) }
  }
}

// Dropping spares loudest first keeps only the listed transmitters that no quieter ones could
// replace.
proof fn Network.loudest_first_keeps_the_quietest(
  self,
  targets: Regions,
  listed: [Transmitter],
  ranked: [Transmitter],
  added: [Transmitter],
  kept: [Transmitter],
  ordered: [Transmitter],
) {
  require @is_loudest_first(targets, ranked) and every other in listed { ranked.has(other) }
  require every other in ordered { kept.has(other) }
  require cover.were_needed_in_turn(@coverage, ranked + added, kept, targets)
  require every id in added { not listed.has(id) }
  claim @keeps_the_quietest(targets, listed, ordered)

  prove every id in ordered {
    if listed.has(id) {
      is_needed(@coverage, ordered + @quieter(targets, listed, id), targets, id)
    }
  } by {
    @is_needed_beside_the_quieter(targets, listed, ranked, added, kept, ordered, id)
  }
}

// When a listed transmitter had its turn, all the quieter ones were still on.
proof fn Network.is_needed_beside_the_quieter(
  self,
  targets: Regions,
  listed: [Transmitter],
  ranked: [Transmitter],
  added: [Transmitter],
  kept: [Transmitter],
  ordered: [Transmitter],
  id: Transmitter,
) {
  require @is_loudest_first(targets, ranked) and every other in listed { ranked.has(other) }
  require every other in ordered { kept.has(other) }
  require cover.was_needed_in_turn(@coverage, ranked + added, kept, targets, id)
  require not added.has(id)

  spec queue = ranked + added
  spec rivals = ordered + @quieter(targets, listed, id)
  claim is_needed(@coverage, rivals, targets, id)

  prove every turn in 0..queue.size {
    if queue[turn] == id and is_needed(@coverage, kept + queue[turn..], targets, id) {
      is_needed(@coverage, rivals, targets, id)
    }
  } by {
    prove every other in @quieter(targets, listed, id) { queue[turn..].has(other) }

    // So it was needed among more transmitters than these.
    cover.still_needed(@coverage, kept + queue[turn..], rivals, targets, id)
  }
}
