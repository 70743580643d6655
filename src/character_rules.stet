// Judges a password's characters, which are read with their accents joined and aren't folded.
import ./classes { CharacterClass }
import ./config { Characters }
import ./verdict { Unmet }

pub type CharacterRules { pub readonly written: Characters }

pub fn CharacterRules.new(take written: Characters) -> CharacterRules { CharacterRules { written } }

// The rules that these characters miss, in the order that a refusal lists them.
pub fn CharacterRules.missed_by(self, characters: [Char]) -> List<Unmet> {
  var unmet = List<Unmet>()
  for class in CharacterClass.all {
    minimum = @written.minimum(class)
    if minimum > 0 and characters.count(character => class.has(character)) < minimum {
      unmet.push(:too_few(class, minimum))
    }
  }

  if @written.min_kinds > 0 and kinds_in(characters) < @written.min_kinds {
    unmet.push(:too_few_kinds(@written.min_kinds))
  }

  unmet
}

fn kinds_in(characters: [Char]) -> Int {
  classes.kinds.count(kind => characters.any(character => kind.has(character)))
}
