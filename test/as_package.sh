#!/bin/sh
# Adds the library to a new program, as a product would, and checks a password through it.
set -eu

library=$(cd "$(dirname "$0")/.." && pwd)
stet new product tool empty
cd product
stet add "$library" acme/passcheck

cat > src/main.stet <<'END'
import acme/passcheck { Characters, Checker, Config, WordList }

fn main() {
  policy = `{"name": "shop", "min_length": 8, "max_length": 64}`
  checker = Checker.new([passcheck.parse(policy)])
  Console.print(checker.check("MartaNowak", ["Marta Nowak"]).explain())

  characters = Characters { min_digits: 4, allowed: "0123456789" }
  pin = Checker.new([Config { name: "pin", min_length: 1, max_length: 3, characters }])
  report = pin.check("12a")
  if report.verdicts[0].unmet.has(:too_few(:digit, 4)) { Console.print("too few digits") }
  if report.conflicts.last() is some(:characters(names)) {
    Console.print("clash of {names.join(", ")}")
  }

  mix = Characters { min_digits: 1, passphrase_length: 15 }
  hub = Checker.new([Config { name: "hub", min_length: 8, max_length: 64, characters: mix }])
  if hub.check("plum and viola").verdicts[0].advice.last() is some(:use_passphrase(length)) {
    Console.print("passphrase of {length}")
  }

  for word in Env.args() {
    if passcheck.Word.of(word.text()) is none { Console.print("not a word") }
    banned: List<WordList> = [WordList { words: [word.text()] }]
    own = Checker.new([Config { name: "own", min_length: 8, max_length: 64, banned }])
    Console.print(own.check("correct horse").explain())
  }
}
END

stet build src/main.stet --dev -o product
./product > out
grep -qF 'shop: refused (weak)' out
grep -qF 'too few digits' out
grep -qF 'clash of pin' out
grep -qF 'passphrase of 15' out

./product 'correct horse' > out
grep -qF 'own: refused' out

# A list that's built in code can't have a control character either.
if ./product "$(printf 'correct horse\r')" > out 2> errors || grep -qF 'own:' out; then
  echo "a word with a carriage return led to an answer: $(cat out)"
  exit 1
fi

grep -qF 'not a word' out
