#!/bin/sh
# Adds the package to a separate project, as README.md shows, and tests it from there. Code in this
# folder can compare records that have private fields, so it doesn't show what a user can do.
set -eu

package=$PWD
project=$(mktemp -d)
trap 'rm -rf "$project"' EXIT
cd "$project"
stet new . tool empty
stet add "$package" stage/stagecast

mkdir tests
sed 's|^import stagecast|import stage/stagecast|' "$package/tests/two_cameras.tests" > tests/two_cameras.tests
stet test
