#!/bin/sh
# Releases each of the README's examples as a separate program.
. test/support/importer.sh

readme_example() {
  awk -v wanted="$1" '
    /^```/ { is_inside = /stet/ && ++seen == wanted; next }
    is_inside
  ' "$package/README.md"
}

readme_example 1 | release "the README's first example" "switch on [0, 1]
also woken: [4], 3100 people
warn some other way: [2]
wakes_more: 410000 people"

readme_example 2 | release "the README's second example" "first on [2], then off [1]
newly woken: [8], 20 people
first on [3], then off [0, 2]
newly woken: [7], 300 people
warn some other way: []"

readme_example 3 | release "the README's third example" "went dark: [4]
first on [1], then off []
newly woken: []"
