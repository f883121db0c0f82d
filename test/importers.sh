#!/bin/sh
# Releases separate programs that import the package. Each proves some of the package's claims
# again, for itself, so it can fail where the package's own release passes.
set -eu

package=$PWD
scratch=$(mktemp -d)
trap 'rm -rf "$scratch"' EXIT
cd "$scratch"

fail() {
  echo "$1"
  exit 1
}

stet new app tool empty > log 2>&1 || fail "$(cat log)"
cd app
stet add "$package" alerts/coverage > ../log 2>&1 || fail "$(cat ../log)"

# Releases the program on standard input, which is described by $1 and has to print $2.
release() {
  cat > src/main.stet
  stet release > ../log 2>&1 || fail "$1 wasn't released: $(cat ../log)"
  printed=$(out/main)
  [ "$printed" = "$2" ] || fail "$1 printed: $printed"
}

readme_example() {
  awk -v wanted="$1" '
    /^```/ { is_inside = /stet/ && ++seen == wanted; next }
    is_inside
  ' "$package/README.md"
}

readme_example 1 | release "the README's first example" "switch on [0, 1]
also woken: [4], 3100 people
warn some other way: [2]
wakes_more: 410000 people"

readme_example 2 | release "the README's second example" "first on [2], then off [1]
newly woken: [8], 20 people
first on [3], then off [0, 2]
newly woken: [7], 300 people
warn some other way: []"

readme_example 3 | release "the README's third example" "went dark: [4]
first on [1], then off []
newly woken: []"

# What an importer has to prove depends on what it calls and on what it promises, so each call gets
# programs to itself.
release_call() {
  for promise in '' 'must not panic'; do
    release "a program that says '$promise' and calls $1" "$2" <<END
$promise
import alerts/coverage { Network, Regions }

fn main() {
  var network = Network.new()
  _ = network.add_transmitter(Regions.of([0, 4]))
  $1
}
END
  done
}

release_call 'network.set_population(4, 30)' ''
release_call 'network.set_in_service(0, false)' ''
release_call 'Console.print("{network.set_coverage(0, Regions.only(0))}")' '[4]'
release_call 'Console.print("{network.choose(Regions.only(0)).transmitters}")' '[0]'
release_call 'Console.print("{network.compare(Regions.only(0), []).verdict}")' 'misses_targets'
release_call 'Console.print("{network.update(Regions.only(0), []).switch_on}")' '[0]'
release_call 'set = Regions.of([1, 2]).union(Regions.only(3)).difference(Regions.only(1))
  set.intersection(set).each(region => Console.print("{region} {set.has(region)}"))
  Console.print("{set.list()} {set.count()} {set.first() == 2} {set.is_empty()}")
  Console.print("{set.has_all(set)} {set.has_any(set)}")' '2 true
3 true
[2, 3] 2 true false
true true'

release "a program that promises never to panic" "[0]" <<'END'
must not panic

import alerts/coverage { Network, Regions }

fn main() {
  var network = Network.new()
  _ = network.add_transmitter(Regions.of([0, 4]))
  Console.print("{network.choose(Regions.of([0])).transmitters}")
}
END
