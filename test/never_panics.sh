#!/bin/sh
# Releases separate programs that say `must not panic`.
. test/support/importer.sh

release "a program that promises never to panic" "[0]" <<'END'
must not panic

import alerts/coverage { Network, Regions }

fn main() {
  var network = Network.new()
  _ = network.add_transmitter(Regions.of([0, 4]))
  Console.print("{network.choose(Regions.of([0])).transmitters}")
}
END

# slow/each_call.sh tries these one at a time.
release "a program that promises never to panic, and makes every call" "[4] [0] misses_targets [0]" <<'END'
must not panic

import alerts/coverage { Network, Regions }

fn main() {
  var network = Network.new()
  id = network.add_transmitter(Regions.of([0, 4]))
  network.set_population(5, 30)
  network.set_in_service(id, true)
  dark = network.set_coverage(id, Regions.of([0, 5]))
  plan = network.choose(Regions.only(0))
  comparison = network.compare(Regions.only(0), [])
  update = network.update(Regions.only(0), [], plan.outside)
  Console.print("{dark} {plan.transmitters} {comparison.verdict} {update.switch_on}")
}
END
