// Three characters join a copy of themselves when accents are joined, so no password has two of one
// in a row. They're `folding.self_joining`: one letter, and two marks that are in no class.
//
// That only matters to policies that allow little else, but the search has to be exact for those
// too. It makes two differences:
// - If one of the three is the only character allowed, no password has more than one character, so
//   none can be padded to make a passphrase.
// - If the letter is the only letter allowed, each copy needs some other character before the next,
//   so the shortest password can be longer than its counts add up to.
part of clashes

fn can_pad(parties: [Party]) -> Bool {
  claim result == can_be_padded(parties)

  folding.self_joining.all(character => all_allow_some(parties, none, except: character))
}

// How many other characters it takes to keep the mix's letters apart, or none if nothing can.
fn gaps_between_letters(parties: [Party], mix: Mix) -> Int? {
  if mix.letters <= 1 or all_allow_some(parties, :letter, except: self_joining_letter) { return 0 }
  if all_allow_some(parties, none, except: self_joining_letter) { mix.letters - 1 } else { none }
}

// The rest serves clash_proofs.stet. It shows that a password needs this much room, and that it
// needs no more if the letter is woven between the other characters.

// Whatever a password ends with, some character can follow it.
spec fn can_be_padded(parties: [Party]) -> Bool {
  every character in folding.self_joining { is_available(parties, none, character) }
}

spec fn needs_gaps(parties: [Party], mix: Mix) -> Bool {
  mix.letters > 1 and not is_available(parties, :letter, self_joining_letter)
}

proof fn a_long_password_can_be_padded(parties: [Party], characters: [Char]) {
  require fits_parties(parties, characters)

  claim characters.size == 1 or can_be_padded(parties)

  prove if characters.size > 1 {
    may_use(parties, none, characters[0]) and may_use(parties, none, characters[1])
  }
}

proof fn copies_need_room(characters: [Char]) {
  require every at in 1..characters.size {
    characters[at - 1] != self_joining_letter or characters[at] != self_joining_letter
  }

  claim 2 * characters.count(character => character == self_joining_letter)
    <= characters.size + Int(characters.last() == self_joining_letter)

  if characters.size > 0 { copies_need_room(characters[..characters.size - 1]) }
}

proof fn a_lone_letter_needs_room(parties: [Party], characters: [Char]) {
  require fits_parties(parties, characters), not is_available(parties, :letter, self_joining_letter)

  claim 2 * tally(characters, :letter) - 1 <= characters.size
  claim if characters.size > 1 { is_available(parties, none, self_joining_letter) }

  prove every character in characters { may_use(parties, none, character) }
  prove every character in characters {
    if CharacterClass.letter.has(character) { may_use(parties, :letter, character) }
  }

  copies_need_room(characters)
  prove tally(characters, :letter)
    <= characters.count(character => character == self_joining_letter)
  prove if characters.size > 1 {
    may_use(parties, none, characters[0]) and may_use(parties, none, characters[1])
  }
}

proof fn a_cased_letter_can_be_repeated(parties: [Party], class: CharacterClass) {
  require class == :lower or class == :upper

  claim if is_available(parties, class, none) {
    is_available(parties, :letter, self_joining_letter) and is_available(parties, :letter, none)
  }

  prove not class.has(self_joining_letter)
}

proof fn the_marks_are_in_no_class() {
  claim every character in folding.self_joining {
    character == self_joining_letter or every class: CharacterClass { not class.has(character) }
  }
}

// How often the planned password has the self-joining letter, which is a last resort.
spec fn copies_needed(parties: [Party], mix: Mix) -> Int {
  if not is_available(parties, none, self_joining_letter) { return 1 }
  if is_available(parties, :letter, self_joining_letter) { 0 } else { mix.letters }
}

// Puts the self-joining letter before each of the first `count` characters, or at the end.
spec fn woven(others: [Char], count: Int) -> [Char] {
  if count <= 0 { return others }
  if others.is_empty() { return [self_joining_letter] }
  [self_joining_letter, others[0]] + woven(others[1..], count - 1)
}

proof fn weaving_keeps_copies_apart(others: [Char], count: Int) {
  require 0 <= count <= others.size + 1, not others.has(self_joining_letter)
  require others.size <= max(count, 1)
    or every character in others { not folding.self_joining.has(character) }

  spec all = woven(others, count)

  claim all.size == others.size + count
  claim every character in all {
    others.has(character) or (count > 0 and character == self_joining_letter)
  }

  claim every at in 1..all.size {
    all[at - 1] != all[at] or not folding.self_joining.has(all[at])
  }

  if count > 0 and others.size > 0 { weaving_keeps_copies_apart(others[1..], count - 1) }
}

proof fn weaving_adds_copies(others: [Char], count: Int, class: CharacterClass) {
  require 0 <= count <= others.size + 1

  claim tally(woven(others, count), class)
    == tally(others, class) + if class.has(self_joining_letter) { count } else { 0 }

  if count > 0 and others.size > 0 { weaving_adds_copies(others[1..], count - 1, class) }
}

proof fn weaving_makes_a_password(parties: [Party], others: [Char], count: Int) {
  require 0 <= count <= others.size + 1, others.size + count > 0
  require every character in others {
    character != self_joining_letter and may_use(parties, none, character)
  }

  require others.size <= max(count, 1)
    or every character in others { not folding.self_joining.has(character) }
  require count == 0 or may_use(parties, none, self_joining_letter)

  spec all = woven(others, count)

  claim all.size == others.size + count and is_password(all)
  claim every character in all { may_use(parties, none, character) }

  // No character that joins its own copy ends up next to one.
  weaving_keeps_copies_apart(others, count)
}
