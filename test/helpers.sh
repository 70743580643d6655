# What the scripts in this folder share. This file has no #! line, so it isn't run as a test.

# Usage: run_of COUNT CHARACTER
run_of() { head -c "$1" /dev/zero | tr '\0' "$2"; }

ones() { run_of "$1" 1; }

# Usage: fail MESSAGE. It also shows how the last command's output began.
fail() {
  echo "$1: $(head -c 500 out)"
  exit 1
}

# Usage: expect_exit CODE TEXT COMMAND...
# The command has to exit with that code and print that text. Its output is left in the file `out`.
expect_exit() {
  expected_code=$1 expected_text=$2
  shift 2
  code=0
  "$@" > out || code=$?
  if [ "$code" != "$expected_code" ] || ! grep -qF -- "$expected_text" out; then
    fail "$(printf %.200s "$*"): expected $expected_code and '$expected_text', but got $code"
  fi
}
