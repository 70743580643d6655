#!/bin/sh
# Adds the library to a new program, as a product would, and checks a password through it.
set -eu

library=$(cd "$(dirname "$0")/.." && pwd)
stet new product tool empty
cd product
stet add "$library" acme/passcheck

cat > src/main.stet <<'END'
import acme/passcheck { Checker }

fn main() {
  policy = `{"name": "shop", "min_length": 8, "max_length": 64}`
  checker = Checker.new([passcheck.parse(policy)])
  Console.print(checker.check("MartaNowak", ["Marta Nowak"]).explain())
}
END

stet build src/main.stet --dev -o product
./product | grep -qF 'shop: refused (weak)'
