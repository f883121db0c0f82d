// Draws random worlds and live warnings for the model.
import coverage { Population, Region }
import random
import ../test/support/networks { span }
import ./model { Live, World }

// The regions are drawn from all 128, so that they fall in both halves of a mask.
pub fn random_world(seed: u32, targets: Int, others: Int, transmitters: Int) -> World {
  var rng = random.new(seed)
  var shuffled = span(0, 128).list()
  rng.shuffle(edit shuffled)

  var coverage = List<List<Region>>()
  for _ in 0..transmitters {
    var reached = List<Region>()
    for _ in 0..1 + rng.below(2) { reached.push(shuffled[rng.below(targets)]) }
    for _ in 0..1 + rng.below(4) { reached.push(shuffled[targets + rng.below(others)]) }
    coverage.push(reached)
  }

  // Small populations make many ties, and some regions are left without one.
  most_people = [0, 3, 100, 1_000_000][rng.below(4)]
  var populations = Map<Region, Population>()
  for region in shuffled {
    if rng.below(8) > 0 { populations[region] = rng.below(most_people + 1) }
  }

  World { coverage, targets: copy shuffled[..targets], populations }
}

// An area is a world of seven regions, of which the first two are targets.
pub fn random_area(first: Region, edit rng: random.Rng) -> World {
  var coverage = List<List<Region>>()
  for id in 0..6 {
    var towns = List.filled_by(5, town => Region(first + 2 + town))
    rng.shuffle(edit towns)
    coverage.push([Region(first + id % 2), towns[0], towns[1], towns[2]])
  }

  var populations = Map<Region, Population>()
  for region in first..first + 7 { populations[region] = 20 + rng.below(20) }
  World { coverage, targets: [first, first + 1], populations }
}

// About one transmitter in five is out, and one outside region in four heard the warning earlier.
pub fn random_live(seed: u32, edit world: World, listed: Int) -> Live {
  var rng = random.new(Int(seed) + 1)
  everyone = world.all_transmitters()
  world.failed = everyone.filter(_ => rng.below(5) == 0)
  Live {
    airing: List.filled_by(rng.below(listed + 1), _ => rng.below(everyone.size)),
    earlier: span(0, 128).list().filter(_ => rng.below(4) == 0),
  }
}
