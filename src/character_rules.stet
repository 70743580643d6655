// Judges a password's characters, which are read with their accents joined and aren't folded.
import ./classes { CharacterClass }
import ./config { Characters }
import ./folding

pub type CharacterRules {
  pub readonly written: Characters,
  pub readonly allowed: Set<Char>?,
  forbidden: Set<Char>,
}
  claim is_readable(@written)
  claim every character: Char {
    (if @allowed is some(alphabet) { alphabet.has(character) } else { true })
      == if @written.allowed is some(text) { folding.characters(text).has(character) } else { true }
  }
  claim every character: Char {
    @forbidden.has(character) == folding.characters(@written.forbidden).has(character)
  }

// Joining the texts' accents doesn't run out of memory.
spec fn is_readable(written: Characters) -> Bool {
  folding.characters(written.forbidden) returns _
    and if written.allowed is some(text) { folding.characters(text) returns _ }
}

pub spec fn permits(written: Characters, character: Char) -> Bool {
  (if written.allowed is some(text) { folding.characters(text).has(character) })
    and not folding.characters(written.forbidden).has(character)
    and if written.ascii_only { 0x20 <= Int(character) <= 0x7e }
}

pub spec fn tally(characters: [Char], class: CharacterClass) -> Int {
  characters.count(character => class.has(character))
}

pub spec fn kind_count(characters: [Char]) -> Int {
  min(tally(characters, :lower), 1)
    + min(tally(characters, :upper), 1)
    + min(tally(characters, :digit), 1)
    + min(tally(characters, :symbol), 1)
}

// A password of this length needn't meet the six minimums.
pub spec fn excuses(written: Characters, length: Int) -> Bool {
  written.passphrase_length is some(least) and least <= length
}

pub spec fn meets(written: Characters, characters: [Char]) -> Bool {
  (excuses(written, characters.size) or has_the_minimums(written, characters))
    and every character in characters { permits(written, character) }
}

pub spec fn has_the_minimums(written: Characters, characters: [Char]) -> Bool {
  tally(characters, :lower) >= written.min_lower
    and tally(characters, :upper) >= written.min_upper
    and tally(characters, :letter) >= written.min_letters
    and tally(characters, :digit) >= written.min_digits
    and tally(characters, :symbol) >= written.min_symbols
    and kind_count(characters) >= written.min_kinds
}

pub fn CharacterRules.new(take written: Characters) -> CharacterRules {
  claim result.written == old written

  allowed = written.allowed.map(alphabet => Set.of(folding.characters(alphabet)))
  forbidden = Set.of(folding.characters(written.forbidden))
  CharacterRules { written, allowed, forbidden }
}

pub fn CharacterRules.allows(self, character: Char) -> Bool {
  claim result == permits(@written, character)

  if @written.ascii_only and character is not ' '..='~' { return false }
  if @allowed is some(alphabet) and not alphabet.has(character) { return false }
  not @forbidden.has(character)
}

pub fn CharacterRules.allows_all(self, characters: [Char]) -> Bool {
  claim result == every character in characters { permits(@written, character) }

  allows_anything = not @written.ascii_only and @allowed is none and @forbidden.is_empty()
  allows_anything or characters.all(character => @allows(character))
}

pub fn has_enough(characters: [Char], class: CharacterClass, min_count: Int) -> Bool {
  claim result == (tally(characters, class) >= min_count)

  min_count == 0 or characters.count(character => class.has(character)) >= min_count
}

pub fn has_enough_kinds(characters: [Char], min_kinds: Int) -> Bool {
  claim result == (kind_count(characters) >= min_kinds)

  min_kinds == 0 or classes.kinds.count(kind => has_enough(characters, kind, 1)) >= min_kinds
}
