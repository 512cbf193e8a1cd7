#!/bin/sh
# Checks that the examples in README.md print what it says. It runs in an empty folder.
set -eu

project=$(dirname "$0")/..
cp -R "$project/example" .
sed -n '/^    \$ out\/which-bulb/,/^$/s/^    //p' "$project/README.md" > expected

codes=
sed -n 's/^\$ out\/which-bulb //p' expected > commands
while read -r arguments; do
  echo "\$ out/which-bulb $arguments"
  code=0
  "$PROGRAM" $arguments < /dev/null || code=$?
  codes="$codes$code"
done < commands > report

test "$codes" = 10
diff expected report
