#!/bin/sh
# Checks that the example in README.md prints what it says. It runs in an empty folder.
set -eu

project=$(dirname "$0")/..
cp -R "$project/example" .
sed -n '/^    \$ out\/which-bulb/,/^$/s/^    //p' "$project/README.md" | tail -n +2 > expected

code=0
"$PROGRAM" example/listings example/scenes.ini --out fixed --first-run > report || code=$?
test "$code" = 1
diff expected report
