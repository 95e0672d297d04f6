#!/bin/sh
# Every kind of deep term fares in JavaScript just as it does natively. Node gets a tenth of its
# usual stack, so no walk that recurses over a term can pass, however small its frames are.
set -eu

work=$(mktemp -d)
trap 'rm -rf "$work"' EXIT

stet build tests/deep/main.stet -o "$work/native"
stet build tests/deep/main.stet --js "$work"
for depth in 4000 5000; do
  "$work/native" "$depth" > "$work/expected.txt"
  node --stack-size=100 "$work/main.js" "$depth" > "$work/printed.txt"
  diff "$work/expected.txt" "$work/printed.txt"
done
