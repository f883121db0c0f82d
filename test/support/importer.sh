# Makes a new project that imports the package, and moves into it. An importer proves some of the
# package's claims again, for itself, so its release can fail where the package's own passes.
set -eu

package=$PWD
scratch=$(mktemp -d)
trap 'rm -rf "$scratch"' EXIT
cd "$scratch"

fail() {
  echo "$1"
  exit 1
}

stet new app tool empty > log 2>&1 || fail "$(cat log)"
cd app
stet add "$package" alerts/coverage > ../log 2>&1 || fail "$(cat ../log)"

# Releases the program on standard input, which is described by $1 and has to print $2.
release() {
  cat > src/main.stet
  stet release > ../log 2>&1 || fail "$1 wasn't released: $(cat ../log)"
  printed=$(out/main)
  [ "$printed" = "$2" ] || fail "$1 printed: $printed"
}
