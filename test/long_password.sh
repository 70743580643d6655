#!/bin/sh
# A password that's far too long is still searched for bans, and mustn't tie up a server.
set -eu

# Lists the words on standard input, to be banned anywhere.
ban_anywhere() {
  awk 'BEGIN {
    printf "{\"name\": \"p\", \"min_length\": 8, \"max_length\": 64,"
    printf "\"banned\": [{\"scope\": \"anywhere\", \"words\": ["
  }
  { printf "%s\"%s\"", (NR > 1 ? "," : ""), $0 }
  END { print "]}]}" }' > p.json
}

too_long='p: refused (not rated)
  - It can have at most 64 characters.'
banned="$too_long
  - It is banned, or has a banned part."

# Usage: expect_refusal SECONDS LINES, with the password in the file `password`.
# The limit is on the processor's time, so that other scripts can run beside this one.
expect_refusal() {
  code=0
  (ulimit -t "$1" && exec "$PROGRAM" check p.json < password > out) || code=$?
  if [ "$code" != 1 ] || [ "$(grep -vF 'Tip:' out)" != "$2" ]; then
    echo "$(head -c 150 p.json): expected 1 within $1 s, but got $code: $(cat out)"
    exit 1
  fi
}

awk 'BEGIN { for (word = "xxxxxxxx"; length(word) <= 300; word = word "x") print word }' |
  ban_anywhere
seq 200000 | tr -d '\n' > password
expect_refusal 1 "$too_long"
printf xxxxxxxx >> password
expect_refusal 1 "$banned"
