// Why the search is exact: no password is shorter than the one that it plans, and that one exists.
// Wherever a step sets the self-joining letter apart, self_joining.stet says why.
part of clashes

// These two say of parties what clash_rules.stet says of policies.
spec fn fits_parties(parties: [Party], characters: [Char]) -> Bool {
  is_password(characters) and every party in parties {
    characters.size <= party.max_length and meets(party.rules.written, characters)
  }
}

spec fn some_password_fits_parties(parties: [Party]) -> Bool {
  any characters: [Char] { fits_parties(parties, characters) }
}

spec fn may_use(parties: [Party], class: CharacterClass?, character: Char) -> Bool {
  (if class is some(wanted) { wanted.has(character) })
    and (every party in parties { permits(party.rules.written, character) })
    and folding.survives_joining(character)
}

spec fn is_available(parties: [Party], class: CharacterClass?, except: Char?) -> Bool {
  opaque

  any character: Char { character != except and may_use(parties, class, character) }
}

proof fn tallies_fit(characters: [Char]) {
  claim tally(characters, :lower) + tally(characters, :upper) <= tally(characters, :letter)
  claim tally(characters, :letter) + tally(characters, :digit) + tally(characters, :symbol)
    <= characters.size

  if characters.last() is some(last) { tallies_fit(characters[..characters.size - 1]) }
}

proof fn what_is_used_is_available(parties: [Party], characters: [Char], class: CharacterClass) {
  require fits_parties(parties, characters)

  claim if tally(characters, class) > 0 { is_available(parties, class, none) }
}

spec fn mix_of(characters: [Char]) -> Mix {
  require characters.size <= 0xffff_ffff

  Mix {
    lower: tally(characters, :lower),
    upper: tally(characters, :upper),
    letters: tally(characters, :letter),
    digits: tally(characters, :digit),
    symbols: tally(characters, :symbol),
  }
}

spec fn is_enough(parties: [Party], padded_length: Int, mix: Mix) -> Bool {
  mix.lower >= 0
    and mix.upper >= 0
    and mix.digits >= 0
    and mix.symbols >= 0
    and mix.lower + mix.upper <= mix.letters
    and every party in parties {
      excuses(party.rules.written, padded_length)
        or (mix.lower >= party.rules.written.min_lower
          and mix.upper >= party.rules.written.min_upper
          and mix.letters >= party.rules.written.min_letters
          and mix.digits >= party.rules.written.min_digits
          and mix.symbols >= party.rules.written.min_symbols
          and min(mix.lower, 1) + min(mix.upper, 1) + min(mix.digits, 1) + min(mix.symbols, 1)
            >= party.rules.written.min_kinds)
    }
}

spec fn is_in_stock(parties: [Party], mix: Mix) -> Bool {
  (mix.lower == 0 or is_available(parties, :lower, none))
    and (mix.upper == 0 or is_available(parties, :upper, none))
    and (mix.letters == 0 or is_available(parties, :letter, none))
    and (mix.digits == 0 or is_available(parties, :digit, none))
    and (mix.symbols == 0 or is_available(parties, :symbol, none))
}

spec fn can_be_typed(parties: [Party], mix: Mix) -> Bool {
  is_available(parties, none, none)
    and if needs_gaps(parties, mix) { is_available(parties, none, self_joining_letter) }
}

spec fn length_with(parties: [Party], mix: Mix) -> Int {
  least = if needs_gaps(parties, mix) { 2 * mix.letters - 1 } else { 1 }
  max(mix.letters + mix.digits + mix.symbols, least)
}

proof fn every_password_has_a_mix(parties: [Party], max_length: config.Length, padded_length: Int) {
  require padded_length >= 1, any party in parties { party.max_length == max_length }
  require if can_be_padded(parties) {
    every party in parties {
      if excuses(party.rules.written, max_length) { excuses(party.rules.written, padded_length) }
    }
  }

  claim every characters: [Char] {
    if fits_parties(parties, characters) {
      characters.size <= max_length
        and is_enough(parties, padded_length, mix_of(characters))
        and is_in_stock(parties, mix_of(characters))
        and can_be_typed(parties, mix_of(characters))
        and length_with(parties, mix_of(characters)) <= characters.size
    }
  } by {
    a_long_password_can_be_padded(parties, characters)
    a_password_has_a_mix(parties, padded_length, characters)
  }
}

proof fn a_password_has_a_mix(parties: [Party], padded_length: Int, characters: [Char]) {
  require fits_parties(parties, characters)
  require every party in parties {
    if excuses(party.rules.written, characters.size) { excuses(party.rules.written, padded_length) }
  }

  require characters.size <= 0xffff_ffff

  spec mix = mix_of(characters)

  claim is_enough(parties, padded_length, mix)
    and is_in_stock(parties, mix)
    and can_be_typed(parties, mix)
  claim length_with(parties, mix) <= characters.size

  prove may_use(parties, none, characters[0])

  tallies_fit(characters)

  // The password itself shows that each class that it has is available.
  what_is_used_is_available(parties, characters, :lower)
  what_is_used_is_available(parties, characters, :upper)
  what_is_used_is_available(parties, characters, :letter)
  what_is_used_is_available(parties, characters, :digit)
  what_is_used_is_available(parties, characters, :symbol)
  if not is_available(parties, :letter, self_joining_letter) {
    a_lone_letter_needs_room(parties, characters)
  }
}

// Copies of some character that's available, or nothing if none is.
spec fn copies(parties: [Party], class: CharacterClass?, count: Int) -> [Char] {
  opaque

  claim every character in result {
    character != self_joining_letter and may_use(parties, class, character)
  }

  claim if count >= 0 and is_available(parties, class, self_joining_letter) { result.size == count }
  claim result.size <= max(count, 0)

  if count <= 0 { return [] }
  character = first_available(parties, class, self_joining_letter, 0x110000) else return []
  copies(parties, class, count - 1) + [character]
}

spec fn first_available(
  parties: [Party],
  class: CharacterClass?,
  except: Char,
  below: Int,
) -> Char? {
  claim if result is some(found) { found != except and may_use(parties, class, found) }

  claim every character: Char {
    if Int(character) < below and character != except and may_use(parties, class, character) {
      result is not none
    }
  }

  if below <= 0 { return none }
  if below <= 0x110000
      and Char.of(u32(below - 1)) is some(character)
      and character != except
      and may_use(parties, class, character) {
    return character
  }

  first_available(parties, class, except, below - 1)
}

// The characters would fit the parties if there were at least `padded_length` of them.
spec fn would_fit(parties: [Party], padded_length: Int, characters: [Char]) -> Bool {
  is_password(characters)
    and (every character in characters { may_use(parties, none, character) })
    and every party in parties {
      max(characters.size, padded_length) <= party.max_length
        and (excuses(party.rules.written, padded_length)
          or has_the_minimums(party.rules.written, characters))
    }
}

proof fn one_more_does_no_harm(
  parties: [Party],
  padded_length: Int,
  characters: [Char],
  next: Char,
) {
  require would_fit(parties, padded_length, characters), characters.size < padded_length
  require may_use(parties, none, next)
  require characters[characters.size - 1] != next or not folding.self_joining.has(next)

  claim would_fit(parties, padded_length, characters + [next])
}

proof fn padding_makes_a_passphrase(parties: [Party], padded_length: Int, characters: [Char]) {
  require would_fit(parties, padded_length, characters),
    padded_length == 1 or can_be_padded(parties)
  require max(characters.size, padded_length) <= 0xffff_ffff

  claim some_password_fits_parties(parties)
  decreases padded_length - characters.size

  if characters.size >= padded_length { return }

  spec last = characters[characters.size - 1]
  spec next = if folding.self_joining.has(last) {
    first_available(parties, none, last, 0x110000)
  } else {
    some(last)
  }

  if next is some(character) {
    one_more_does_no_harm(parties, padded_length, characters, character)
    padding_makes_a_passphrase(parties, padded_length, characters + [character])
  }
}

proof fn a_password_can_be_made(parties: [Party], padded_length: Int, mix: Mix, length: Int) {
  require is_enough(parties, padded_length, mix),
    is_in_stock(parties, mix),
    can_be_typed(parties, mix)
  require length == length_with(parties, mix), max(length, padded_length) <= 0xffff_ffff
  require every party in parties {
    length <= party.max_length and padded_length <= party.max_length
  }

  require padded_length == 1 or can_be_padded(parties)

  claim any characters: [Char] { fits_parties(parties, characters) }

  spec count = copies_needed(parties, mix)
  spec others = other_characters(parties, mix)
  spec all = woven(others, count)
  the_others_have_the_mix(parties, padded_length, mix)
  prove if count > 0 { may_use(parties, none, self_joining_letter) }
  prove if not is_available(parties, :letter, self_joining_letter) and mix.letters > 0 {
    CharacterClass.letter.has(self_joining_letter)
  }

  weaving_makes_a_password(parties, others, count)
  weaving_adds_copies(others, count, :lower)
  weaving_adds_copies(others, count, :upper)
  weaving_adds_copies(others, count, :letter)
  weaving_adds_copies(others, count, :digit)
  weaving_adds_copies(others, count, :symbol)
  prove tally(all, :letter) >= mix.letters
  prove tally(all, :lower) >= mix.lower and tally(all, :upper) >= mix.upper
  prove tally(all, :digit) >= mix.digits and tally(all, :symbol) >= mix.symbols
  prove would_fit(parties, padded_length, all)
  padding_makes_a_passphrase(parties, padded_length, all)
}

spec fn other_characters(parties: [Party], mix: Mix) -> [Char] {
  opaque

  counted = copies(parties, :lower, mix.lower)
    + copies(parties, :upper, mix.upper)
    + copies(parties, :letter, mix.letters - mix.lower - mix.upper)
    + copies(parties, :digit, mix.digits)
    + copies(parties, :symbol, mix.symbols)
  counted
    + copies(parties, none, length_with(parties, mix) - copies_needed(parties, mix) - counted.size)
}

proof fn copies_of_a_kind(parties: [Party], kind: CharacterClass, count: Int) {
  require kind != :letter, count >= 0, count == 0 or is_available(parties, kind, none)

  spec run = copies(parties, kind, count)

  claim run.size == count and tally(run, kind) == count
  claim if kind is :lower | :upper { tally(run, :letter) == count }
  claim if count > 0 { is_available(parties, none, self_joining_letter) }

  prove not kind.has(self_joining_letter) by { cases kind }
  prove count == 0 or is_available(parties, kind, self_joining_letter)
  tallies_fit(run)
}

proof fn the_others_have_the_mix(parties: [Party], padded_length: Int, mix: Mix) {
  require is_enough(parties, padded_length, mix),
    is_in_stock(parties, mix),
    can_be_typed(parties, mix)

  spec others = other_characters(parties, mix)

  claim others.size + copies_needed(parties, mix) == length_with(parties, mix)
  claim every character in others {
    character != self_joining_letter and may_use(parties, none, character)
  }

  // A mark that joins its own copy is only used alone, or between two letters.
  claim others.size <= max(copies_needed(parties, mix), 1)
    or every character in others { not folding.self_joining.has(character) }

  claim tally(others, :lower) >= mix.lower and tally(others, :upper) >= mix.upper
  claim tally(others, :digit) >= mix.digits and tally(others, :symbol) >= mix.symbols
  claim if is_available(parties, :letter, self_joining_letter) {
    tally(others, :letter) >= mix.letters
  }

  a_cased_letter_can_be_repeated(parties, :lower)
  a_cased_letter_can_be_repeated(parties, :upper)
  copies_of_a_kind(parties, :lower, mix.lower)
  copies_of_a_kind(parties, :upper, mix.upper)
  copies_of_a_kind(parties, :digit, mix.digits)
  copies_of_a_kind(parties, :symbol, mix.symbols)
  the_marks_are_in_no_class()
  spec rest = copies(parties, :letter, mix.letters - mix.lower - mix.upper)
  prove tally(rest, :letter) == rest.size
  prove if rest.size > 0 { is_available(parties, :letter, self_joining_letter) }
  prove if is_available(parties, :letter, self_joining_letter) {
    is_available(parties, none, self_joining_letter)
  }
}
