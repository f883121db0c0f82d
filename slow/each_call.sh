#!/bin/sh
# Releases separate programs that each make one of the package's calls. It takes about a minute.
# Run it from the project's top.
. test/support/importer.sh

# What an importer has to prove depends on what it calls and on what it promises, so each call gets
# programs to itself.
release_call() {
  for promise in '' 'must not panic'; do
    release "a program that says '$promise' and calls $1" "$2" <<END
$promise
import alerts/coverage { Network, Regions }

fn main() {
  var network = Network.new()
  _ = network.add_transmitter(Regions.of([0, 4]))
  $1
}
END
  done
}

release_call 'network.set_population(4, 30)' ''
release_call 'network.set_in_service(0, false)' ''
release_call 'Console.print("{network.set_coverage(0, Regions.only(0))}")' '[4]'
release_call 'Console.print("{network.choose(Regions.only(0)).transmitters}")' '[0]'
release_call 'Console.print("{network.compare(Regions.only(0), []).verdict}")' 'misses_targets'
release_call 'Console.print("{network.update(Regions.only(0), []).switch_on}")' '[0]'
release_call 'set = Regions.of([1, 2]).union(Regions.only(3)).difference(Regions.only(1))
  set.intersection(set).each(region => Console.print("{region} {set.has(region)}"))
  Console.print("{set.list()} {set.count()} {set.first() == 2} {set.is_empty()}")
  Console.print("{set.has_all(set)} {set.has_any(set)}")' '2 true
3 true
[2, 3] 2 true false
true true'
