#!/bin/sh
# Follows the README from a new project to its output, and releases each of its examples.
. test/support/importer.sh

# Prints the README's block of code in language $1 that's number $2 of those.
readme_block() {
  awk -v fence="\`\`\`$1" -v wanted="$2" '
    /^```/ { is_inside = $0 == fence && ++seen == wanted; next }
    is_inside
  ' "$package/README.md"
}

for example in 1 2 3; do
  readme_block stet $example | release "the README's example $example" "$(readme_block text $example)"
done

cd "$scratch"
eval "$(readme_block sh 1 | sed 's|PATH/TO/THIS/FOLDER|"$package"|')" > "$scratch/log"
readme_block stet 1 > src/main.stet
printed=$(eval "$(readme_block sh 2)")
[ "$printed" = "$(readme_block text 1)" ] || fail "the README's commands printed: $printed"
