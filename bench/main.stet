// Times `choose` on networks of 128 regions.
import coverage { Network, Region, Regions }
import random

const rounds = 20

data Point { x: F64, y: F64 }

fn Point.distance(self, other: Point) -> F64 { (@x - other.x).hypot(@y - other.y) }

fn random_point(edit rng: random.Rng) -> Point { Point { x: rng.float(), y: rng.float() } }

fn regions_where(is_in: fn(Region) -> Bool) -> Regions {
  var set = Regions {}
  for region in 0..128 {
    if is_in(region) { set = set.union(Regions.only(region)) }
  }

  set
}

// Each transmitter reaches most of the regions around it, since hills shadow some of them.
fn network_on(map: [Point], transmitters: Int, edit rng: random.Rng) -> Network {
  var network = Network.new()
  for _ in 0..transmitters {
    mast = random_point(edit rng)
    range = 0.12 + 0.13 * rng.float()
    reached = regions_where(region => map[region].distance(mast) < range and rng.below(10) > 0)
    _ = network.add_transmitter(reached)
  }

  network
}

// Each transmitter reaches regions that have nothing to do with each other.
fn scrambled_network(transmitters: Int, edit rng: random.Rng) -> Network {
  var network = Network.new()
  for _ in 0..transmitters {
    _ = network.add_transmitter(regions_where(_ => rng.below(16) == 0))
  }

  network
}

type Shape = storm | coast | scattered | scrambled

fn targets_of(shape: Shape, map: [Point], edit rng: random.Rng) -> Regions {
  center = random_point(edit rng)
  match shape {
    :storm => regions_where(region => map[region].distance(center) < 0.35)
    :coast => regions_where(region => (map[region].y - center.y).abs() < 0.08)
    :scattered => regions_where(_ => rng.below(3) == 0)
    :scrambled => regions_where(region => region < 7)
  }
}

fn time_rounds(shape: Shape, transmitters: Int, has_populations: Bool) {
  var times = List<Duration>(), outside = 0
  for seed in 0..rounds {
    var rng = random.new(seed)
    map = List.filled_by(128, _ => random_point(edit rng))
    var network = if shape is :scrambled {
      scrambled_network(transmitters, edit rng)
    } else {
      network_on(map, transmitters, edit rng)
    }

    targets = targets_of(shape, map, edit rng)
    if has_populations {
      for region in 0..128 {
        network.set_population(region, 1_000 + rng.below(100).pow(3))
      }
    }

    start = Clock.monotonic()
    outside += network.choose(targets, max_steps: none).outside.count()
    times.push(Clock.monotonic() - start)
  }

  times.sort()
  Console.print(
    "{shape}, {transmitters} transmitters, by {if has_populations { "people" } else { "regions" }}: "
      + "median {times[rounds / 2]}, worst {times[rounds - 1]}, {outside} regions woken in all"
  )
  _ = Stdout.flush()  // A slow row shouldn't hold back the ones before it.
}

// A network that's made to be hard. Half of the regions are targets, and each transmitter reaches
// one of them and up to four random others.
fn time_limits() {
  var rng = random.new(0)
  var network = Network.new()
  for id in 0..1_000 {
    spill = List.filled_by(4, _ => Region(64 + rng.below(64)))
    _ = network.add_transmitter(Regions.of(spill).union(Regions.only(id % 64)))
  }

  for max_steps in [1, 100, 10_000, 100_000] {
    start = Clock.monotonic()
    plan = network.choose(regions_where(region => region < 64), max_steps)
    time = Clock.monotonic() - start
    ending = if plan.was_cut_short { "cut short" } else { "finished" }
    Console.print("{max_steps} steps: {time}, {plan.outside.count()} regions woken, {ending}")
  }
}

fn main() {
  for transmitters in [100, 1_000, 10_000] {
    for shape in Shape.all {
      for has_populations in [false, true] { time_rounds(shape, transmitters, has_populations) }
    }
  }

  time_limits()
}
