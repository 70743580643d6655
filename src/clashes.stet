// Finds policies whose rules for characters can't be met together, within their longest passwords.
import ./character_rules { CharacterRules }
import ./classes { CharacterClass }
import ./config { Config }
import ./folding { self_joining_letter }

// The part of a policy that can clash.
type Party { name: Text, max_length: config.Length, rules: CharacterRules }

// The names of the policies to blame, in the order that they were given. It's empty if some
// password meets them all.
pub fn blame(configs: [Config]) -> List<Text> {
  var parties = configs.map(each_config => Party {
    name: each_config.name,
    max_length: each_config.max_length,
    rules: CharacterRules.new(each_config.characters),
  })

  if can_be_met(parties) { return [] }
  for at in reverse 0..configs.size {
    left_out = parties.remove(at)
    if can_be_met(parties) { parties.insert(at, left_out) }
  }

  parties.map(party => party.name)
}

// How many characters of each class a password has to have.
fn needed(parties: [Party], class: CharacterClass) -> Int {
  parties.map(party => Int(party.rules.written.minimum(class))).max() else 0
}

fn needed_kinds(parties: [Party]) -> Int {
  parties.map(party => Int(party.rules.written.min_kinds)).max() else 0
}

fn can_be_met(parties: [Party]) -> Bool {
  max_length = parties.map(party => party.max_length).min() else return true
  for class in CharacterClass.all {
    count = needed(parties, class)
    if count > max_length or (count > 0 and not offers(parties, class)) { return false }
  }

  // The missing kinds are made up from letters first, since `min_letters` may need those anyway.
  var missing = needed_kinds(parties) - classes.kinds.count(kind => needed(parties, kind) > 0)
  lower = planned(parties, :lower, edit missing)
  upper = planned(parties, :upper, edit missing)
  digits = planned(parties, :digit, edit missing)
  symbols = planned(parties, :symbol, edit missing)
  if missing > 0 { return false }

  letters = max(needed(parties, :letter), lower + upper)
  var others = digits + symbols
  if letters > 1 and not offers(parties, :letter, except: self_joining_letter) {
    // Each copy of that letter has to be kept apart from the next.
    if not offers(parties, none, except: self_joining_letter) { return false }
    others = max(others, letters - 1)
  }

  letters + others <= max_length and offers(parties, none)
}

// How many of this kind the shortest password has. It gets one if a kind is still missing.
fn planned(parties: [Party], kind: CharacterClass, edit missing: Int) -> Int {
  count = needed(parties, kind)
  if count > 0 or missing <= 0 or not offers(parties, kind) { return count }
  missing -= 1
  1
}

// Whether a password can have some character of the class, or given none, any character at all.
fn offers(parties: [Party], class: CharacterClass?, except: Char? = none) -> Bool {
  for party in parties {
    if party.rules.allowed is some(alphabet) {
      return alphabet.any(
        character => character != except and is_offered(parties, class, character)
      )
    }
  }

  // This nearly always ends within ASCII.
  last = if parties.any(party => party.rules.written.ascii_only) { 0x7e } else { 0x10ffff }
  for code in 0..=last {
    character = Char.of(u32(code)) else continue
    if character != except and is_offered(parties, class, character) { return true }
  }

  false
}

fn is_offered(parties: [Party], class: CharacterClass?, character: Char) -> Bool {
  if class is some(wanted) and not wanted.has(character) { return false }
  parties.all(party => party.rules.allows(character)) and folding.survives_joining(character)
}
