#!/bin/sh
# Adds the package to a separate project, as README.md shows, and runs test/api/ from there.
# Inside the package, tests can compare records that have private fields, where a user can't.
set -eu

package=$PWD
project=$(mktemp -d)
trap 'rm -rf "$project"' EXIT
cd "$project"
stet new . tool empty
stet add "$package" stage/stagecast

for folder in api helpers; do
  mkdir -p "test/$folder"
  for file in "$package/test/$folder"/*.tests; do
    sed 's|^import stagecast|import stage/stagecast|' "$file" > "test/$folder/$(basename "$file")"
  done
done
stet test

expect_private() {
  printf '%s\n\n' 'import stage/stagecast' "$1" 'fn main() {}' > src/main.stet
  if report=$(stet check src/main.stet 2>&1) || ! echo "$report" | grep -q 'error: private-field'; then
    printf 'expected a private field to stop this: %s\n%s\n' "$1" "$report"
    exit 1
  fi
}

# A user can neither build a value of this type nor change the number in one.
expect_unforgeable() {
  type=stagecast.$1 field=$2
  expect_private "pub fn build(real: $type) -> $type { $type { $field: real.$field } }"
  expect_private "pub fn renumber(edit mine: $type, other: $type) { mine.$field = other.$field }"
}

expect_unforgeable Switch node
expect_unforgeable Device node
expect_unforgeable Link index
