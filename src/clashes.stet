// Finds policies whose rules for characters can't be met together, within their longest passwords.
part clash_proofs

import ./character_rules {
  CharacterRules, excuses, has_the_minimums, kind_count, meets, permits, tally,
}
import ./classes { CharacterClass }
import ./config { Config }
import ./folding { self_joining_letter }

// The part of a policy that can clash.
type Party { name: Text, max_length: config.Length, rules: CharacterRules }

// How many characters of each class a password has. `letters` includes `lower` and `upper`.
data Mix { lower: Int, upper: Int, letters: Int, digits: Int, symbols: Int }

// These could be a password's characters.
pub spec fn is_password(characters: [Char]) -> Bool {
  characters.size > 0 and folding.is_joined(characters)
}

spec fn fits_parties(parties: [Party], characters: [Char]) -> Bool {
  is_password(characters) and every party in parties {
    characters.size <= party.max_length and meets(party.rules.written, characters)
  }
}

spec fn may_use(parties: [Party], class: CharacterClass?, character: Char) -> Bool {
  (if class is some(wanted) { wanted.has(character) })
    and (every party in parties { permits(party.rules.written, character) })
    and folding.survives_joining(character)
}

spec fn is_available(parties: [Party], class: CharacterClass?, except: Char?) -> Bool {
  opaque

  any character: Char { character != except and may_use(parties, class, character) }
}

pub spec fn fits(policy: Config, characters: [Char]) -> Bool {
  characters.size <= policy.max_length and meets(policy.characters, characters)
}

// The policies that are named clash by themselves, and wouldn't without any one of them.
pub spec fn are_the_culprits(configs: [Config], names: [Text]) -> Bool {
  opaque

  not some_password_fits(named(configs, names, except: none))
    and every name in names { some_password_fits(named(configs, names, except: name)) }
}

spec fn named(configs: [Config], names: [Text], except: Text?) -> [Config] {
  configs.filter(policy => names.has(policy.name) and except != policy.name)
}

pub spec fn some_password_fits(configs: [Config]) -> Bool {
  opaque

  any characters: [Char] {
    is_password(characters) and every policy in configs { fits(policy, characters) }
  }
}

// The names of the policies to blame, in the order that they were given.
pub fn blame(configs: [Config]) -> List<Text> {
  claim result.is_empty() == some_password_fits(configs)
  claim if has_distinct_names(configs) and not result.is_empty() {
    are_the_culprits(configs, result)
  }

  parties = configs.map(each_config => Party {
    name: each_config.name,
    max_length: each_config.max_length,
    rules: CharacterRules.new(each_config.characters),
  })

  prove every characters: [Char] {
    fits_parties(parties, characters)
      == (is_password(characters) and every policy in configs { fits(policy, characters) })
  }

  if not is_clash(parties) { return [] }
  blamed = narrowed(parties)
  prove if blamed.is_empty() { fits_parties(blamed, ['a']) }
  names = blamed.map(party => party.name)
  proof if has_distinct_names(configs) { the_names_are_to_blame(configs, parties, blamed, names) }
  names
}

pub spec fn has_distinct_names(configs: [Config]) -> Bool {
  every at in 0..configs.size {
    every earlier in 0..at { configs[earlier].name != configs[at].name }
  }
}

spec fn some_password_fits_parties(parties: [Party]) -> Bool {
  any characters: [Char] { fits_parties(parties, characters) }
}

// Goes from last to first, and leaves out each party that the clash doesn't need.
fn narrowed(parties: [Party]) -> List<Party> {
  proved require not some_password_fits_parties(parties)

  claim not some_password_fits_parties(result)
  claim every party in result {
    any given in parties { identical(party, given) }
  }

  claim every at in 0..result.size { some_password_fits_parties(result.without(at)) }

  var kept = copy parties
  for at in reverse 0..parties.size {
    invariant at <= kept.size and not some_password_fits_parties(kept)
    invariant every party in kept {
      any given in parties { identical(party, given) }
    }

    invariant every later in at..kept.size { some_password_fits_parties(kept.without(later)) }

    spec before = kept
    left_out = kept.remove(at)
    if not is_clash(kept) {
      kept.insert(at, left_out)
      prove identical(kept, before)
    } else {
      prove every later in at..kept.size { some_password_fits_parties(kept.without(later)) } by {
        fewer_parties_are_easier(before, at, later)
      }
    }
  }

  kept
}

// How many characters of the class a password has to have, if it's `padded_length` characters long.
fn needed(parties: [Party], padded_length: Int, class: CharacterClass) -> Int {
  claim result >= 0 and every party in parties {
    excuses(party.rules.written, padded_length) or party.rules.written.minimum(class) <= result
  }

  claim result == 0 or any party in parties {
    not excuses(party.rules.written, padded_length) and party.rules.written.minimum(class) == result
  }

  parties.map(party => party.asks(party.rules.written.minimum(class), padded_length)).max() else 0
}

fn needed_kinds(parties: [Party], padded_length: Int) -> Int {
  claim result >= 0 and every party in parties {
    excuses(party.rules.written, padded_length) or party.rules.written.min_kinds <= result
  }

  claim result == 0 or any party in parties {
    not excuses(party.rules.written, padded_length) and party.rules.written.min_kinds == result
  }

  parties.map(party => party.asks(party.rules.written.min_kinds, padded_length)).max() else 0
}

fn Party.asks(self, minimum: Int, padded_length: Int) -> Int {
  if @rules.written.is_passphrase(padded_length) { 0 } else { minimum }
}

// The greatest `passphrase_length` that a password can reach, or else 1. Padding a password to that
// length costs it no minimum and excuses it from the most, so no other length needs to be tried.
fn longest_passphrase(parties: [Party], max_length: config.Length) -> Int {
  claim 1 <= result <= max_length
  claim result == 1 or can_be_padded(parties)
  claim if can_be_padded(parties) {
    every party in parties {
      if excuses(party.rules.written, max_length) { excuses(party.rules.written, result) }
    }
  }

  lengths = parties.filter_map(party => party.rules.written.passphrase_length)
  longest = lengths.filter(length => length <= max_length).max() else return 1

  // A character that joins its own copy can't be repeated with nothing between.
  can_pad = folding.self_joining.all(character => all_allow_some(parties, none, except: character))
  if can_pad { longest } else { 1 }
}

fn is_clash(parties: [Party]) -> Bool {
  claim result == not some_password_fits_parties(parties)

  max_length = parties.map(party => party.max_length).min() else {
    prove fits_parties(parties, ['a'])
    return false
  }

  padded_length = longest_passphrase(parties, max_length)
  prove every characters: [Char] {
    if fits_parties(parties, characters) {
      characters.size <= max_length
        and is_enough(parties, padded_length, mix_of(characters))
        and is_in_stock(parties, mix_of(characters))
        and can_be_typed(parties, mix_of(characters))
        and length_with(parties, mix_of(characters)) <= characters.size
    }
  } by {
    a_long_password_can_be_padded(parties, characters)
    a_password_has_a_mix(parties, padded_length, characters)
  }

  // A count can be as large as any Int, so this comes before they're added up.
  if CharacterClass.all.any(class => needed(parties, padded_length, class) > max_length) {
    return true
  }

  mix = least_mix(parties, padded_length) else return true
  length = shortest_with(parties, mix) else return true
  proof if length <= max_length { a_password_can_be_made(parties, padded_length, mix, length) }
  length > max_length
}

// The mix that meets every minimum with the fewest characters.
fn least_mix(parties: [Party], padded_length: Int) -> Mix? {
  claim if result is some(mix) {
    is_enough(parties, padded_length, mix) and is_in_stock(parties, mix)
  }

  claim every other: Mix {
    if is_enough(parties, padded_length, other) and is_in_stock(parties, other) {
      result is some(mix)
        and length_with(parties, mix) <= length_with(parties, other)
        and if needs_gaps(parties, mix) { needs_gaps(parties, other) }
    }
  }

  proof a_cased_letter_can_be_repeated(parties, :lower)
  proof a_cased_letter_can_be_repeated(parties, :upper)
  if CharacterClass.all.any(
    class => needed(parties, padded_length, class) > 0 and not all_allow_some(parties, class)
  ) {
    return none
  }

  // The missing kinds are made up from letters first, since `min_letters` may need those anyway.
  var missing = needed_kinds(parties, padded_length)
    - classes.kinds.count(kind => needed(parties, padded_length, kind) > 0)
  lower = planned(parties, padded_length, :lower, edit missing)
  upper = planned(parties, padded_length, :upper, edit missing)
  digits = planned(parties, padded_length, :digit, edit missing)
  symbols = planned(parties, padded_length, :symbol, edit missing)
  if missing > 0 { return none }

  Mix {
    lower,
    upper,
    letters: max(needed(parties, padded_length, :letter), lower + upper),
    digits,
    symbols,
  }
}

// The length of the shortest password that has the mix.
fn shortest_with(parties: [Party], mix: Mix) -> Int? {
  claim (result is not none) == can_be_typed(parties, mix)
  claim if result is some(length) { length == length_with(parties, mix) }

  if not all_allow_some(parties, none) { return none }
  var others = mix.digits + mix.symbols
  if mix.letters > 1 and not all_allow_some(parties, :letter, except: self_joining_letter) {
    // Each copy of that letter has to be kept apart from the next.
    if not all_allow_some(parties, none, except: self_joining_letter) { return none }
    others = max(others, mix.letters - 1)
  }

  max(mix.letters + others, 1)
}

// How many of this kind the shortest password has. It gets one if a kind is still missing.
fn planned(parties: [Party], padded_length: Int, kind: CharacterClass, edit missing: Int) -> Int {
  spec is_added = needed(parties, padded_length, kind) == 0
    and old missing > 0
    and is_available(parties, kind, none)

  claim result == needed(parties, padded_length, kind) + Int(is_added)
    and missing == old missing - Int(is_added)

  count = needed(parties, padded_length, kind)
  if count > 0 or missing <= 0 or not all_allow_some(parties, kind) { return count }
  missing -= 1
  1
}

// Whether a password can have some character of the class, or given none, any character at all.
fn all_allow_some(parties: [Party], class: CharacterClass?, except: Char? = none) -> Bool {
  claim result == is_available(parties, class, except)

  for party in parties {
    if party.rules.allowed is some(alphabet) {
      return alphabet.any(character => character != except and all_allow(parties, class, character))
    }
  }

  // This nearly always ends within ASCII.
  last = if parties.any(party => party.rules.written.ascii_only) { 0x7e } else { 0x10ffff }
  for code in 0..=last {
    character = Char.of(u32(code)) else continue
    if character != except and all_allow(parties, class, character) { return true }
  }

  false
}

fn all_allow(parties: [Party], class: CharacterClass?, character: Char) -> Bool {
  claim result == may_use(parties, class, character)

  if class is some(wanted) and not wanted.has(character) { return false }
  parties.all(party => party.rules.allows(character)) and folding.survives_joining(character)
}
