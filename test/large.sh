#!/bin/sh
# Runs the built program on a million banned words, the slowest kind of password that a generous
# limit allows, and a password that's far over the limit.
set -eu
. "$(dirname "$0")/helpers.sh"

awk 'BEGIN {
  printf "{\"name\": \"big\", \"min_length\": 8, \"max_length\": 10000, \"look_alikes\": [\"o0\"],"
  printf "\"banned\": [{\"words\": [\"acme\"], \"scope\": \"anywhere\"}, {\"words\": [\"first\""
  for (i = 0; i < 1000000; i++) printf ",\"word%d\"", i
  print "]}]}"
}' > big.json

# Usage: expect_refusal TEXT, with the password on standard input.
expect_refusal() { expect_exit 1 "$1" "$PROGRAM" check big.json; }

echo W0RD999999 | expect_refusal 'It is banned'
ones 10000 | expect_refusal 'big: refused (weak)'
{ ones 10000000; echo ACME; } | expect_refusal 'It is banned'

# A disguised run is searched both as typed and once folded. The second has zero-width spaces.
ones 10000 | sed 's/1/１/g' | expect_refusal 'big: refused (weak)'
ones 5000 | sed "s/1/1$(printf '\342\200\213')/g" | expect_refusal 'big: refused (weak)'
