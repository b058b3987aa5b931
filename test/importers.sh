#!/bin/sh
# Releases programs that import the package, each in a new project, by the steps in README.md. An
# importer proves some of the package again, and that can fail where the package's own proof passes.
set -eu

package=$PWD
projects=$(mktemp -d)
trap 'rm -rf "$projects"' EXIT

# Goes to a new project with this name, whose main program is read from the standard input.
start() {
  stet new "$projects/$1" tool empty
  cd "$projects/$1"
  stet add "$package" desk/onemap
  cat > src/main.stet
}

# The released program has to print these lines.
release() {
  stet prove
  stet release
  out/main > printed
  printf '%s\n' "$@" | diff - printed
}

awk '/^```stet/ { inside = 1; next } /^```/ && inside { exit } inside' README.md > "$projects/example"
start readme < "$projects/example"
release '5 points' '6 points'

every_call=$package/demo/every_call.stet
for call in $(sed -nE 's/^pub fn (Atlas\.)?([a-z_]+).*/\2/p' "$package/onemap.stet"); do
  grep -q "\.$call(" "$every_call" || { echo "every_call.stet has to call $call"; exit 1; }
done

sed 's|^import onemap|import desk/onemap|' "$every_call" > "$projects/example"
start every_call < "$projects/example"
echo '  may use files.read' >> package.stet
stet needs src/main.stet --fix  # The program's own code saves a file.
sizes='[17, 13, 10] [11, 7, 7, 4]'
release "$sizes" "$sizes" "$sizes" "$sizes"
