#!/bin/sh
# A password that's far too long is still searched for bans, and mustn't tie up a server.
set -eu
. "$(dirname "$0")/helpers.sh"

# Lists the words on standard input, to be banned anywhere.
ban_anywhere() {
  awk 'BEGIN {
    printf "{\"name\": \"p\", \"min_length\": 8, \"max_length\": 64,"
    printf "\"banned\": [{\"scope\": \"anywhere\", \"words\": ["
  }
  { printf "%s\"%s\"", (NR > 1 ? "," : ""), $0 }
  END { print "]}]}" }' > p.json
}

too_long='p: refused (not rated)
  - It can have at most 64 characters.'
banned="$too_long
  - It is banned, or has a banned part."

# The limit is on the processor's time, so that other scripts can run beside this one.
check_within() { (ulimit -t "$1" && exec "$PROGRAM" check p.json < password); }

# Usage: expect_refusal SECONDS LINES, with the password in the file `password`.
expect_refusal() {
  echo "Trying $(head -c 150 p.json)"
  expect_exit 1 'p: refused' check_within "$1"
  [ "$(grep -vF 'Tip:' out)" = "$2" ] || fail "expected just '$2', but got"
}

awk 'BEGIN { for (word = "xxxxxxxx"; length(word) <= 300; word = word "x") print word }' |
  ban_anywhere
seq 200000 | tr -d '\n' > password
expect_refusal 1 "$too_long"
printf xxxxxxxx >> password
expect_refusal 1 "$banned"

# Usage: draw_words COUNT SHORTEST LONGEST
draw_words() {
  awk -v count="$1" -v shortest="$2" -v longest="$3" 'BEGIN {
    srand(count + longest)
    while (count-- > 0) {
      for (left = shortest + int(rand() * (longest - shortest + 1)); left > 0; left--) {
        printf "%c", 97 + int(rand() * 26)
      }
      print ""
    }
  }'
}

# Usage: expect_quick_search SECONDS, with the words on standard input, each of which has a #.
expect_quick_search() {
  tee words | ban_anywhere
  expect_refusal "$1" "$too_long"
  tail -n 1 words >> password
  expect_refusal "$1" "$banned"
}

# Whatever the list is like, five million characters take well under a second. The limit leaves room
# for a slow machine. The words end in #, so that no drawn password has one by chance.
draw_words 1 5000000 5000000 | tr -d '\n' > letters
for shape in '100000 7 63' '10000 0 300' '300 1000 5000'; do
  draw_words $shape | sed 's/$/#/' > drawn

  cp letters password
  expect_quick_search 5 < drawn

  # This password is the words themselves, each missing only its last character.
  cat drawn letters | tr -d '#\n' | head -c 5000000 > password
  expect_quick_search 5 < drawn

  # Here the words all begin the same way, and the password does that again and again.
  yes password | tr -d '\n' | head -c 5000000 > password
  sed 's/^/password/' drawn | expect_quick_search 5
done

# In the worst case, the password has the beginning of a long word at every position. Each then takes
# a step for each length of word, however long those are.
ones 5000000 > password
echo "$(ones 100000)#" | expect_quick_search 5

ones 1000000 > password
for size in $(seq 7 299); do echo "$(ones "$size")#"; done | expect_quick_search 10
