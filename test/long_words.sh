#!/bin/sh
# A long word mustn't make a check take cubic time. Each of these takes about a second, and would
# take minutes if every stretch of the password were looked up.
set -eu
. "$(dirname "$0")/helpers.sh"

# Usage: expect_weak LISTS ARGUMENT...
expect_weak() {
  echo "{\"name\": \"big\", \"min_length\": 8, \"max_length\": 10000, \"banned\": [$1]}" > big.json
  shift
  ones 10000 | expect_exit 1 'big: refused (weak)' timeout 30 "$PROGRAM" check big.json "$@"
}

long="$(run_of 10000 x) one two three four five six seven eight nine ten"

expect_weak '' --detail "$long"

# A list that's made from leaked passwords can have a line of any length.
words="$(seq -f '"word%g",' 20 | tr -d '\n') \"$long\""
expect_weak "{\"words\": [$words]}"
expect_weak "{\"words\": [$words], \"scope\": \"anywhere\"}"

# These parts have many sizes, and all of them match.
expect_weak '' --detail "$(for size in $(seq 3 140); do ones "$size"; printf ' '; done)"
