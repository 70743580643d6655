#!/bin/sh
# Tests the output and exit codes of the built program, $PROGRAM. It runs in an empty folder.
set -eu

# Usage: expect_run PASSWORD EXIT_CODE TEXT ARGUMENT...
expect_run() {
  password=$1 expected_code=$2 expected_text=$3
  shift 3
  code=0
  printf '%s\n' "$password" | "$PROGRAM" "$@" > out 2>&1 || code=$?
  if [ "$code" != "$expected_code" ] || ! grep -qF -- "$expected_text" out; then
    echo "$*: expected $expected_code and '$expected_text', but got $code: $(cat out)"
    exit 1
  fi

  if grep -qiF -- "$password" out; then
    echo "$*: the output has the password in it"
    exit 1
  fi
}

cat > shop.json <<'END'
{"name": "shop", "min_length": 8, "max_length": 64,
 "banned": [{"words": ["password"]}], "look_alikes": ["a@", "o0"]}
END

expect_run 'plum tractor, 9 owls' 0 'shop: accepted (strong)' check shop.json
expect_run 'password' 1 'banned' check shop.json
expect_run 'P@SSW0RD' 1 'banned' check shop.json
expect_run 'MartaNowak' 1 'your own details' check shop.json --detail 'Marta Nowak'
expect_run 'hunter2' 2 'no such file or folder' check missing.json
