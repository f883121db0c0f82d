// Follows live warnings through failures and moves.
import coverage { Network, Region, Regions, UnknownTransmitter }
import random
import ../test/support/networks { network_of, span }
import ./model { Live, subset }
import ./worlds { random_live, random_world }

test "a failed transmitter is replaced by one that wakes few who haven't heard" {
  var network = network_of(
    [[0, 5], [1, 6], [1, 6, 8], [1, 7], [0, 1, 7]],
    [(5, 100), (6, 5_000), (7, 300), (8, 20)],
  )
  network.set_in_service(1, false)
  targets = Regions.of([0, 1])
  expect network.choose(targets).transmitters == [4]

  update = network.update(targets, [0, 1])
  expect update.switch_on == [2] and update.switch_off == [1]
  expect update.plan.transmitters == [0, 2] and update.plan.outside.list() == [5, 6, 8]
  expect update.plan.outside_people == 5_120
  expect update.newly_woken.list() == [8] and update.newly_woken_people == 20
  expect update.heard_so_far.list() == [0, 1, 5, 6, 8]
}

test "a region that heard an earlier plan isn't newly woken by a later one" {
  network = network_of([[0, 5], [0, 1, 6], [2, 7], [2, 5], [2, 8]], [(5, 400), (7, 30), (8, 50)])
  first = network.update(Regions.of([0, 1]), [0])
  expect first.switch_on == [1] and first.switch_off == [0]
  expect first.newly_woken.list() == [6] and first.newly_woken_people == 0
  expect first.newly_uncounted.list() == [6] and first.heard_so_far.list() == [0, 1, 5, 6]

  next = network.update(Regions.of([0, 1, 2]), [1], first.heard_so_far)
  expect next.switch_on == [3] and next.switch_off.is_empty()
  expect next.plan.outside.list() == [5, 6] and next.plan.outside_people == 400
  expect next.plan.uncounted.list() == [6]
  expect next.newly_woken.is_empty() and next.newly_uncounted.is_empty()

  forgetful = network.update(Regions.of([0, 1, 2]), [1])
  expect forgetful.switch_on == [2]
  expect forgetful.newly_woken.list() == [7] and forgetful.newly_woken_people == 30
}

fn with_twins() -> Network {
  network_of([[0, 5], [0, 5], [0], [1, 6]], [(5, 1_000), (6, 10)])
}

test "a listed transmitter isn't swapped for an earlier twin, or for a quieter one" {
  update = with_twins().update(Regions.of([0, 1]), [3, 1, 3])
  expect update.switch_on.is_empty() and update.switch_off.is_empty()
  expect update.plan.transmitters == [1, 3]
}

test "a region that has already heard isn't reached again for nothing" {
  var network = with_twins()
  network.set_in_service(1, false)
  update = network.update(Regions.of([0, 1]), [3, 1, 3], max_steps: each(0, 100_000))
  expect update.switch_on == [2] and update.switch_off == [1] and update.plan.outside.list() == [6]
}

test "an update that lists a transmitter that doesn't exist is refused" {
  number = each(4, -1, Int.max_value())
  expect with_twins().update(Regions.of([0, 1]), [1, number]) fails UnknownTransmitter { number }
}

fn with_spares() -> Network {
  network_of([[0, 1, 5], [0, 2, 6], [3]], [(1, 10), (2, 10), (3, 10), (5, 9_000), (6, 40)])
}

test "when the storm shrinks, the spare transmitter that wakes the most people goes first" {
  update = with_spares().update(Regions.of([0]), [0, 1, 2])
  expect update.switch_on.is_empty() and update.switch_off == [0, 2]
  expect update.plan.transmitters == [1] and update.plan.outside.list() == [2, 6]
  expect update.plan.outside_people == 50 and update.newly_woken.is_empty()
}

test "of spares that wake as many people, more regions go first, and then the higher number" {
  targets = Regions.of([0])
  by_regions = network_of([[0, 5, 6], [0, 7]], [(5, 30), (6, 20), (7, 50)])
  expect by_regions.update(targets, [0, 1]).switch_off == [0]

  by_number = network_of([[0, 5], [0, 6], [0, 5]], [(5, 50), (6, 50)])
  expect by_number.update(targets, [2, 0, 1]).switch_off == [1, 2]
}

test "with no targets, everything is switched off" {
  update = with_spares().update(Regions {}, [0, 1, 2])
  expect update.switch_off == [0, 1, 2] and update.plan.transmitters.is_empty()
  expect update.heard_so_far.list() == [0, 1, 2, 3, 5, 6]
}

test "a target that has already heard is still reported as cut off" {
  var network = with_spares()
  network.set_in_service(2, false)
  update = network.update(Regions.of([0, 3]), [1, 2])
  expect update.switch_on.is_empty() and update.switch_off == [2]
  expect update.plan.transmitters == [1] and update.heard_so_far.has(3)
  expect update.plan.unreachable.list() == [3] and update.plan.cut_off.list() == [3]
}

test "a replacement sounds the alert again for as few people as it can" {
  towns = List.filled_by(9, at => Region(2 + at))
  var network = network_of([[0, 1] + towns, [0, 1], [0] + towns], towns.map(town => (town, 99_000)))
  network.set_population(1, 100_000)
  network.set_in_service(0, false)
  update = network.update(Regions.only(0), [0])
  expect update.switch_on == [1] and update.switch_off == [0] and not update.plan.was_cut_short
  expect update.plan.outside.list() == [1] and update.plan.outside_people == 100_000
  expect update.newly_woken.is_empty()

  network.set_population(1, 900_000)
  expect network.update(Regions.only(0), [0]).switch_on == [2]
}

test "an update goes by who's newly woken, then by who hears again, and then by regions" {
  heard = Regions.of([1, 2, 3])
  network =
    network_of([[0, 1, 9], [0, 2, 3, 9], [0, 8]], [(1, 100), (2, 60), (3, 60), (8, 6), (9, 5)])
  update = network.update(Regions.only(0), [], heard)
  expect update.switch_on == [0]
  expect update.plan.outside.list() == [1, 9] and update.plan.outside_people == 105
  expect update.newly_woken.list() == [9] and update.newly_woken_people == 5

  expect network_of([[0, 1], [0, 2, 3]]).update(Regions.only(0), [], heard).switch_on == [0]
}

test "unless it's cut short, an update reaches the fewest who have already heard" (seed: u32) {
  var world = random_world(seed, targets: 8, others: 10, transmitters: 50)
  drawn = random_live(seed, edit world, listed: 3)
  var rng = random.new(seed)
  earlier = span(0, 128).list().filter(_ => rng.below(3) > 0)
  live = Live { ..drawn, earlier }
  best = world.update(live, max_steps: none)
  expect not best.plan.was_cut_short
  expect world.cost(world.outside(best.switch_on))
    == world.least_switched_on(live, best.newly_woken.list())

  newly_waking = world.what_waits(live).network()
  for max_steps in [0, 1, 2, 3, 5, 8, 13, 1 << 12] {
    update = world.update(live, max_steps)
    world.expect_sound_update(live, update)
    expect update.plan.was_cut_short or update == best

    // Who's newly woken has first call on the limit, so it's as if nothing else were asked.
    waiting = Regions.of(world.unwarned(live.airing))
    expect update.newly_woken == newly_waking.choose(waiting, max_steps).outside
  }
}

test "spares go in order, where most of a long list is spare" (seed: u32) {
  var world = random_world(seed, targets: 6, others: 5, transmitters: 20)
  live = random_live(seed, edit world, listed: 25)
  world.expect_sound_update(live, world.update(live, max_steps: none))
}

test "the order of an update's list and its repeats change nothing" (seed: u32) {
  var world = random_world(seed, targets: 14, others: 11, transmitters: 60)
  live = random_live(seed, edit world, listed: 12)
  var airing = live.airing + live.airing
  var rng = random.new(seed)
  rng.shuffle(edit airing)
  for max_steps in [0, 2, 1 << 12] {
    expect world.update(Live { ..live, airing }, max_steps) == world.update(live, max_steps)
  }
}

test "with nothing listed or heard, an update gives the ordinary plan" (seed: u32) {
  var world = random_world(seed, targets: 14, others: 11, transmitters: 60)
  _ = random_live(seed, edit world, listed: 0)
  for max_steps in [0, 1, 2, 1 << 12] {
    plan = world.choose(max_steps)
    expect world.update(Live { airing: [], earlier: [] }, max_steps).plan == plan
  }
}

test "a warning is followed through failures, repairs and moves" (seed: u32) {
  var rng = random.new(seed)
  var world = random_world(seed, targets: 5, others: 6, transmitters: 7)
  var network = world.network(), live = Live { airing: [], earlier: [] }
  everyone = world.all_transmitters()
  map = world.heard(everyone).keys()
  for _ in 0..6 {
    (marked, is_working) = (rng.below(7), rng.below(2) == 0)
    network.set_in_service(marked, is_working)
    world.failed = world.failed.filter(id => id != marked)
    if not is_working { world.failed.push(marked) }
    if rng.below(2) == 0 { world.targets = map.filter(_ => rng.below(3) == 0) }

    update = network.update(Regions.of(world.targets), live.airing, Regions.of(live.earlier))
    world.expect_sound_update(live, update)

    // No list at all that covers the targets newly wakes fewer.
    for pick in 0..(1 << 7) {
      rival = subset(everyone, pick)
      if world.unwarned(rival) != update.plan.unreachable.list() { continue }
      expect world.cost(update.newly_woken.list()) <= world.cost(world.newly_woken(live, rival))
    }

    live = Live { airing: update.plan.transmitters, earlier: update.heard_so_far.list() }
  }
}
