#!/bin/sh
# Releases programs that import the package, each in a new project, by the steps in README.md. An
# importer proves some of the package again, and that can fail where the package's own proof passes.
set -eu

package=$PWD
projects=$(mktemp -d)
trap 'rm -rf "$projects"' EXIT

# Goes to a new project with this name, whose main program is read from the standard input.
start() {
  stet new "$projects/$1" tool empty
  cd "$projects/$1"
  stet add "$package" desk/onemap
  cat > src/main.stet
}

# The released program has to print these lines.
release() {
  stet prove
  stet release
  out/main > printed
  printf '%s\n' "$@" | diff - printed
}

awk '/^```stet/ { inside = 1; next } /^```/ && inside { exit } inside' README.md > "$projects/example"
start readme < "$projects/example"
release '5 points' '6 points'
