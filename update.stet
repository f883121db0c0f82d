// Keeps a warning on the air when a transmitter fails or the targets change.
part of coverage

pub data Update {
  // All that's on the air once the switches are made.
  plan: Plan,
  // Each is in rising order. Switch on first, since a target may rely on one that's going off.
  switch_on: List<Transmitter>,
  switch_off: List<Transmitter>,
  // The plan's outside regions that haven't already heard the warning.
  newly_woken: Regions,
  // The people in those regions. It's only a lower bound unless `newly_uncounted` is empty.
  newly_woken_people: Int,
  // The newly woken regions whose population was never set.
  newly_uncounted: Regions,
  // Every region that has heard the warning, counting this plan. Hand it to the next update.
  heard_so_far: Regions,
}

// Plans for the targets as they are now, given the transmitters that have been airing the warning.
// Their order and repeats don't matter. The working ones stay on unless they end up spare, and
// others are only switched on for the targets that they miss, so as to newly wake as few people as
// possible. `heard_earlier` is the last update's `heard_so_far`, and `max_steps` is as for
// `choose`.
pub fn Network.update(
  self,
  targets: Regions,
  airing: [Transmitter],
  heard_earlier: Regions = Regions {},
  max_steps: Size? = default_max_steps,
) -> Update fails UnknownTransmitter {
  @check_known(airing)
  listed = cover.in_order(airing)

  // A transmitter that has since failed was heard all the same.
  already_heard = heard_earlier.union(cover.reach(@full_coverage, listed))
  unserved = targets.difference(cover.reach(@coverage, listed))
  added = @additions(targets, unserved, already_heard, max_steps)
  transmitters = @without_spares(targets, listed, added.transmitters)
  plan = @plan_of(targets, transmitters, added.was_cut_short)
  newly_woken = plan.outside.difference(already_heard)
  Update {
    switch_on: added.transmitters,
    switch_off: listed.filter(id => not transmitters.has(id)),
    newly_woken,
    newly_woken_people: @people_in(newly_woken),
    newly_uncounted: newly_woken.difference(@counted),
    heard_so_far: already_heard.union(cover.reach(@coverage, transmitters)),
    plan,
  }
}

data Additions { transmitters: List<Transmitter>, was_cut_short: Bool }

// Picks the transmitters to switch on for `unserved`, the targets that nothing on the air reaches.
fn Network.additions(
  self,
  targets: Regions,
  unserved: Regions,
  already_heard: Regions,
  max_steps: Size?,
) -> Additions {
  // The search is blind to the regions that have already heard, so they can't link targets that it
  // could take one at a time. Those that aren't needed are spared afterward.
  weights = @weights()
  free = targets.union(already_heard)
  found = search.lightest_spill(@coverage, unserved, free, weights, max_steps)
  untrimmed = found.spill.union(already_heard)
  spill = search.trimmed_spill(@coverage, unserved, free: targets, untrimmed, weights)
  Additions {
    transmitters: cover.build(@coverage, unserved, targets.union(spill)),
    was_cut_short: found.was_cut_short,
  }
}

// Returns the transmitters that stay on and those that are added, in rising order. Of the spare
// ones, the first to go reaches the most people outside the targets, then the most outside regions,
// and then has the higher number.
fn Network.without_spares(
  self,
  targets: Regions,
  listed: [Transmitter],
  added: [Transmitter],
) -> List<Transmitter> {
  proved require cover.all_exist(@coverage, listed) and cover.all_exist(@coverage, added)

  weights = @weights()
  loudest_first = listed
    .map(id => (weigh(weights, @coverage[id].difference(targets)), id))
    .sorted()
    .reversed()
    .map(((_, id)) => id)
  cover.in_order(cover.without_spares(@coverage, loudest_first + added, targets))
}
