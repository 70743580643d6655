// Finds policies whose rules for characters can't be met together, within their longest passwords.
//
// The idea is to find the shortest password that has every character that's needed, and to compare
// its length with the least `max_length`. That password is never written out. It's only counted, as
// a Mix. A passphrase adds one step: if every policy allows one, the password is taken to be padded
// to that length, and the minimums that this excuses aren't counted.
//
// Counting takes it that an allowed character can be typed again and again. Three rare ones can't,
// and self_joining.stet deals with those.
part clash_rules, clash_blame, self_joining, clash_proofs

import ./character_rules {
  CharacterRules, excuses, has_the_minimums, kind_count, meets, permits, tally,
}
import ./classes { CharacterClass }
import ./config { Config }
import ./folding { self_joining_letter }

// The part of a policy that can clash.
type Party { name: Text, max_length: config.Length, rules: CharacterRules }

// How many characters of each class a password has. `letters` includes `lower` and `upper`.
data Mix { lower: Int, upper: Int, letters: Int, digits: Int, symbols: Int }

fn is_clash(parties: [Party]) -> Bool {
  claim result == not some_password_fits_parties(parties)

  max_length = parties.map(party => party.max_length).min() else {
    prove fits_parties(parties, ['a'])
    return false
  }

  padded_length = longest_passphrase(parties, max_length)
  proof every_password_has_a_mix(parties, max_length, padded_length)

  // A count can be as large as any Int, so this comes before they're added up.
  if CharacterClass.all.any(class => needed(parties, padded_length, class) > max_length) {
    return true
  }

  mix = least_mix(parties, padded_length) else return true
  length = shortest_with(parties, mix) else return true
  proof if length <= max_length { a_password_can_be_made(parties, padded_length, mix, length) }
  length > max_length
}

// The greatest `passphrase_length` that a password can reach, or else 1. Padding a password to that
// length costs it no minimum and excuses it from the most, so no other length needs to be tried.
fn longest_passphrase(parties: [Party], max_length: config.Length) -> Int {
  claim 1 <= result <= max_length
  claim result == 1 or can_be_padded(parties)
  claim if can_be_padded(parties) {
    every party in parties {
      if excuses(party.rules.written, max_length) { excuses(party.rules.written, result) }
    }
  }

  lengths = parties.filter_map(party => party.rules.written.passphrase_length)
  longest = lengths.filter(length => length <= max_length).max() else return 1
  if can_pad(parties) { longest } else { 1 }
}

// The mix that meets every minimum with the fewest characters.
fn least_mix(parties: [Party], padded_length: Int) -> Mix? {
  claim if result is some(mix) {
    is_enough(parties, padded_length, mix) and is_in_stock(parties, mix)
  }

  claim every other: Mix {
    if is_enough(parties, padded_length, other) and is_in_stock(parties, other) {
      result is some(mix)
        and length_with(parties, mix) <= length_with(parties, other)
        and if needs_gaps(parties, mix) { needs_gaps(parties, other) }
    }
  }

  proof a_cased_letter_can_be_repeated(parties, :lower)
  proof a_cased_letter_can_be_repeated(parties, :upper)
  if CharacterClass.all.any(
    class => needed(parties, padded_length, class) > 0 and not all_allow_some(parties, class)
  ) {
    return none
  }

  // The missing kinds are made up from letters first, since `min_letters` may need those anyway.
  var missing = needed_kinds(parties, padded_length)
    - classes.kinds.count(kind => needed(parties, padded_length, kind) > 0)
  lower = planned(parties, padded_length, :lower, edit missing)
  upper = planned(parties, padded_length, :upper, edit missing)
  digits = planned(parties, padded_length, :digit, edit missing)
  symbols = planned(parties, padded_length, :symbol, edit missing)
  if missing > 0 { return none }

  Mix {
    lower,
    upper,
    letters: max(needed(parties, padded_length, :letter), lower + upper),
    digits,
    symbols,
  }
}

// How many of this kind the shortest password has. It gets one if a kind is still missing.
fn planned(parties: [Party], padded_length: Int, kind: CharacterClass, edit missing: Int) -> Int {
  spec is_added = needed(parties, padded_length, kind) == 0
    and old missing > 0
    and is_available(parties, kind, none)

  claim result == needed(parties, padded_length, kind) + Int(is_added)
    and missing == old missing - Int(is_added)

  count = needed(parties, padded_length, kind)
  if count > 0 or missing <= 0 or not all_allow_some(parties, kind) { return count }
  missing -= 1
  1
}

// The length of the shortest password that has the mix.
fn shortest_with(parties: [Party], mix: Mix) -> Int? {
  proved require mix.digits >= 0 and mix.symbols >= 0

  claim (result is not none) == can_be_typed(parties, mix)
  claim if result is some(length) { length == length_with(parties, mix) }

  if not all_allow_some(parties, none) { return none }
  gaps = try gaps_between_letters(parties, mix)
  max(mix.letters + max(mix.digits + mix.symbols, gaps), 1)
}

// How many characters of the class a password has to have, if it's `padded_length` characters long.
fn needed(parties: [Party], padded_length: Int, class: CharacterClass) -> Int {
  claim result >= 0 and every party in parties {
    excuses(party.rules.written, padded_length) or party.rules.written.minimum(class) <= result
  }

  claim result == 0 or any party in parties {
    not excuses(party.rules.written, padded_length) and party.rules.written.minimum(class) == result
  }

  parties.map(party => party.asks(party.rules.written.minimum(class), padded_length)).max() else 0
}

fn needed_kinds(parties: [Party], padded_length: Int) -> Int {
  claim result >= 0 and every party in parties {
    excuses(party.rules.written, padded_length) or party.rules.written.min_kinds <= result
  }

  claim result == 0 or any party in parties {
    not excuses(party.rules.written, padded_length) and party.rules.written.min_kinds == result
  }

  parties.map(party => party.asks(party.rules.written.min_kinds, padded_length)).max() else 0
}

fn Party.asks(self, minimum: Int, padded_length: Int) -> Int {
  if @rules.written.is_passphrase(padded_length) { 0 } else { minimum }
}

// Whether a password can have some character of the class, or given none, any character at all.
// `except` is one that doesn't count.
fn all_allow_some(parties: [Party], class: CharacterClass?, except: Char? = none) -> Bool {
  claim result == is_available(parties, class, except)

  for party in parties {
    if party.rules.allowed is some(alphabet) {
      return alphabet.any(character => character != except and all_allow(parties, class, character))
    }
  }

  // This nearly always ends within ASCII.
  last = if parties.any(party => party.rules.written.ascii_only) { 0x7e } else { 0x10ffff }
  for code in 0..=last {
    character = Char.of(u32(code)) else continue
    if character != except and all_allow(parties, class, character) { return true }
  }

  false
}

fn all_allow(parties: [Party], class: CharacterClass?, character: Char) -> Bool {
  claim result == may_use(parties, class, character)

  if class is some(wanted) and not wanted.has(character) { return false }
  parties.all(party => party.rules.allows(character)) and folding.survives_joining(character)
}
