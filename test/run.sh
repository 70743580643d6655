#!/bin/sh
# Tests the output and exit codes of the built program, $PROGRAM. It runs in an empty folder.
set -eu
. "$(dirname "$0")/helpers.sh"

with_errors() { "$PROGRAM" "$@" 2>&1; }

# Usage: expect_run PASSWORD EXIT_CODE TEXT ARGUMENT...
expect_run() {
  password=$1 exit_code=$2 text=$3
  shift 3
  printf '%s\n' "$password" | expect_exit "$exit_code" "$text" with_errors "$@"
  if grep -qiF -- "$password" out; then fail "$*: the output has the password in it"; fi
}

cat > shop.json <<'END'
{"name": "shop", "min_length": 8, "max_length": 64,
 "banned": [{"words": ["password"]}], "look_alikes": ["a@", "o0"]}
END

expect_run 'plum tractor, 9 owls' 0 'shop: accepted (strong)' check shop.json
expect_run 'password' 1 'banned' check shop.json
expect_run 'P@SSW0RD' 1 'banned' check shop.json
expect_run 'MartaNowak' 1 'your own details' check shop.json --detail 'Marta Nowak'
expect_run 'hunter2' 2 'no such file or folder' check missing.json

# Jürgen Müller, in UTF-8 and in Latin-1.
bank="$(dirname "$0")/../policies/bank.json"
expect_run JurgenMuller7 1 'bank: refused (weak)' check "$bank" -d 'Jürgen Müller'
latin_1=$(printf 'J\374rgen M\374ller')
for command in check score; do
  for earlier in '' '-d Marta'; do
    expect_run JurgenMuller7 2 "isn't UTF-8" "$command" "$bank" $earlier -d "$latin_1"
    [ "$(cat out)" = "passcheck: a detail isn't UTF-8" ] || fail "$command: expected only the error"
  done
done

# The replacement character is as good as any other.
expect_run JurgenMuller7 0 'bank: accepted' check "$bank" -d "$(printf 'Ann\357\277\275')"
