// Judges a password's characters, which are read with their accents joined and aren't folded.
import ./classes { CharacterClass }
import ./config { Characters }
import ./folding
import ./verdict { Unmet }

pub type CharacterRules {
  pub readonly written: Characters,
  pub readonly allowed: Set<Char>?,
  forbidden: Set<Char>,
}

pub fn CharacterRules.new(take written: Characters) -> CharacterRules {
  allowed = written.allowed.map(alphabet => Set.of(folding.characters(alphabet)))
  forbidden = Set.of(folding.characters(written.forbidden))
  CharacterRules { written, allowed, forbidden }
}

pub fn CharacterRules.allows(self, character: Char) -> Bool {
  if @written.ascii_only and character is not ' '..='~' { return false }
  if @allowed is some(alphabet) and not alphabet.has(character) { return false }
  not @forbidden.has(character)
}

// The rules that these characters miss, in the order that a refusal lists them.
pub fn CharacterRules.missed_by(self, characters: [Char]) -> List<Unmet> {
  var unmet = List<Unmet>()
  for class in CharacterClass.all {
    minimum = @written.minimum(class)
    if minimum > 0 and characters.count(character => class.has(character)) < minimum {
      unmet.push(:too_few(class, minimum))
    }
  }

  if @written.min_kinds > 0 and kinds_in(characters) < @written.min_kinds {
    unmet.push(:too_few_kinds(@written.min_kinds))
  }

  if not characters.all(character => @allows(character)) { unmet.push(:not_allowed) }
  unmet
}

fn kinds_in(characters: [Char]) -> Int {
  classes.kinds.count(kind => characters.any(character => kind.has(character)))
}
