#!/bin/sh
# Adds the package to a separate project, as README.md shows, and runs all of tests/ from there.
# Inside the package, tests can compare records that have private fields, where a user can't.
set -eu

package=$PWD
project=$(mktemp -d)
trap 'rm -rf "$project"' EXIT
cd "$project"
stet new . tool empty
stet add "$package" stage/stagecast

mkdir tests
for file in "$package"/tests/*.tests; do
  sed 's|^import stagecast|import stage/stagecast|' "$file" > "tests/$(basename "$file")"
done
stet test
