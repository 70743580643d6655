#!/bin/sh
# Runs the rules for characters on a huge password, a huge alphabet and many policies.
set -eu
. "$(dirname "$0")/helpers.sh"

# Usage: policy NAME MAX_LENGTH RULES
policy() {
  echo "{\"name\": \"$1\", \"min_length\": 1, \"max_length\": $2, \"min_band\": \"weak\","
  echo "\"characters\": {$3}}"
}

# Usage: expect_no TEXT ARGUMENT...
expect_no() {
  text=$1
  shift
  expect_exit 1 "$text" timeout 60 "$PROGRAM" "$@"
}

policy strict 64 '"min_lower": 1, "min_digits": 1, "min_kinds": 3, "forbidden": "<"' > strict.json
{ ones 10000000; echo '<'; } | expect_no "isn't allowed" check strict.json

policy wide 64 "\"min_letters\": 1, \"allowed\": \"$(ones 5000000)\"" > wide.json
expect_no 'rules of wide.' conflicts wide.json

for number in $(seq 300); do
  policy "p$number" 64 '"min_kinds": 4, "forbidden": "<>"' > "p$number.json"
done

policy short 3 '' > short.json
expect_no 'rules of p1 and short.' conflicts p*.json short.json

# Each of these has a length of its own, and only the last is out of reach.
for number in $(seq 300); do
  policy "q$number" 300 "\"min_digits\": 301, \"passphrase_length\": $((number + 1))" > "q$number.json"
done

expect_no 'rules of q300.' conflicts q*.json

# A huge passphrase is excused from the mix, and is still searched for what's forbidden.
policy phrase 64 '"min_lower": 1, "forbidden": "<", "passphrase_length": 10000000' > phrase.json
{ ones 9999999; echo '<'; } | expect_no "isn't allowed" check phrase.json
if grep -qF 'lowercase' out; then fail 'a passphrase was refused for its mix'; fi

ones 9999999 | expect_no 'at least 1 lowercase letter' check phrase.json
