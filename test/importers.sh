#!/bin/sh
# Releases separate programs that import the package. Each proves some of the package's claims
# again, for itself, so it can fail where the package's own release passes.
set -eu

package=$PWD
scratch=$(mktemp -d)
trap 'rm -rf "$scratch"' EXIT
cd "$scratch"

fail() {
  echo "$1"
  exit 1
}

stet new app tool empty > log 2>&1 || fail "$(cat log)"
cd app
stet add "$package" alerts/coverage > ../log 2>&1 || fail "$(cat ../log)"

# Releases the program on standard input, which is described by $1 and has to print $2.
release() {
  cat > src/main.stet
  stet release > ../log 2>&1 || fail "$1 wasn't released: $(cat ../log)"
  printed=$(out/main)
  [ "$printed" = "$2" ] || fail "$1 printed: $printed"
}

readme_example() {
  awk -v wanted="$1" '
    /^```/ { is_inside = /stet/ && ++seen == wanted; next }
    is_inside
  ' "$package/README.md"
}

readme_example 1 | release "the README's first example" "switch on [0, 1]
also woken: [4], 3100 people
warn some other way: [2]
wakes_more: 410000 people"

readme_example 2 | release "the README's second example" "first on [2], then off [1]
newly woken: [8], 20 people
first on [3], then off [0, 2]
newly woken: [7], 300 people
warn some other way: []"

readme_example 3 | release "the README's third example" "went dark: [4]
first on [1], then off []
newly woken: []"
