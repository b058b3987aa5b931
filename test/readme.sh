#!/bin/sh
# Takes the steps of README.md's example just as they're shown, and then releases the program.
set -eu

package=$PWD
folder=$(mktemp -d)
trap 'rm -rf "$folder"' EXIT

# Prints README.md's nth block of code in this language.
block() {
  awk -v fence="\`\`\`$1" -v n="$2" '
    /^```/ { inside = ($0 == fence && ++seen == n); next }
    inside
  ' "$package/README.md"
}

cd "$folder"
eval "$(block sh 1 | sed 's|DIR|"$package"|')"
block stet 1 > src/main.stet
eval "$(block sh 2)" > printed
block text 1 > expected
test -s expected
tail -n "$(wc -l < expected)" printed | diff expected -
grep -q '<path d="M' map-120.svg

stet prove
stet release
out/main | diff expected -
