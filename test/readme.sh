#!/bin/sh
# Each of README.md's examples is the whole program of a new project that imports the package. It
# has to be proved and released, and to print what README.md shows.
set -eu

package=$PWD
work=$(mktemp -d)
trap 'rm -rf "$work"' EXIT

# Prints README.md's block of code that has this language and number, after the given sed script.
block() {
  awk -v language="$1" -v wanted="$2" '
    /^```/ { inside = $0 == "```" language && ++count == wanted; next }
    inside
  ' "$package/README.md" | sed "$3"
}

try_example() {
  echo "example $1 $2"
  project=$(mktemp -d "$work/XXXXXX")/example
  stet new "$project" tool empty
  cd "$project"
  stet add "$package" local/unify
  block stet "$1" "$2" > src/main.stet
  stet prove
  stet release
  out/main > printed.txt
  block text "$1" "$2" | diff - printed.txt
}

for number in $(seq "$(grep -c '^```stet$' README.md)"); do try_example "$number" ''; done
try_example 2 's/number/yes/g; s/list/no/g'
