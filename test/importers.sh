#!/bin/sh
# Releases programs that import the package, each in a new project. An importer proves some of the
# package again, and that can fail where the package's own proof passes.
set -eu

package=$PWD
projects=$(mktemp -d)
trap 'rm -rf "$projects"' EXIT

# Goes to a new project, whose main program is the one with this name in demo/.
start() {
  stet new "$projects/$1" tool empty
  cd "$projects/$1"
  stet add "$package" desk/onemap
  sed 's|^import onemap|import desk/onemap|' "$package/demo/$1.stet" > src/main.stet
}

# The released program has to print these lines.
release() {
  stet prove
  stet release
  out/main > printed
  printf '%s\n' "$@" | diff - printed
}

start in_memory
release '5 points' '6 points'

every_call=$package/demo/every_call.stet
for call in $(sed -nE 's/^pub fn (Atlas\.)?([a-z_]+).*/\2/p' "$package/onemap.stet"); do
  grep -q "\.$call(" "$every_call" || { echo "every_call.stet has to call $call"; exit 1; }
done

start every_call
echo '  may use files.read' >> package.stet
stet needs src/main.stet --fix  # The program's own code saves a file.
sizes='[17, 13, 10] [11, 7, 7, 4]'
release "$sizes" "$sizes" "$sizes" "$sizes"
