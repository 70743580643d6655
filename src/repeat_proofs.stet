// Why a search of numbered letters finds the same repeats as one of the letters themselves.
part of repeats

spec fn Spelling.spells(self, keys: [List<Char>]) -> Bool {
  opaque

  stand_for(@letters, spelled(keys, keys.size))
    and @letters_before.size == keys.size + 1
    and @visible_before.size == keys.size + 1
    and every at in 0..keys.size + 1 {
      @letters_before[at] == spelled(keys, at).size
        and @visible_before[at] == visible_count(keys, at)
    }
}

// Two letters have the same number exactly when they're the same.
spec fn stand_for(numbers: [Size], letters: [[Char]]) -> Bool {
  numbers.size == letters.size and every a in 0..letters.size {
    every b in 0..letters.size { (numbers[a] == numbers[b]) == (letters[a] == letters[b]) }
  }
}

// No two letters share a number, and the next one, which is the Map's size, is free.
spec fn is_numbering(numbers: Map<List<Char>, Size>) -> Bool {
  every a, number in numbers {
    number < numbers.size and every b, other in numbers { a == b or number != other }
  }
}

spec fn are_numbered(letters: [Size], written: [[Char]], numbers: Map<List<Char>, Size>) -> Bool {
  letters.size == written.size
    and every at in 0..letters.size { numbers.get(written[at]) == letters[at] }
}

// The counts never fall, and one rises exactly where the other does.
spec fn Spelling.counts_rise_together(self) -> Bool {
  @letters_before.size == @visible_before.size and every a in 0..@letters_before.size {
    every b in a..@letters_before.size {
      @letters_before[a] <= @letters_before[b]
        and @visible_before[a] <= @visible_before[b]
        and (@letters_before[a] == @letters_before[b]) == (@visible_before[a] == @visible_before[b])
    }
  }
}

// The same as `repeats_letters`, but in terms of the numbers.
spec fn Spelling.repeats(self, piece: Piece, cost: Bits) -> Bool {
  if not (piece.start < piece.end < min(@letters_before.size, @visible_before.size)) {
    return false
  }

  from = @letters_before[piece.start]
  to = @letters_before[piece.end]
  length = @visible_before[piece.end] - @visible_before[piece.start]
  piece.kind == :repeat
    and piece.cost == cost
    and ((length >= 3 and is_copy_within(@letters, from, to, from))
      or (length == 2 and is_copy_within(@letters, from, to, to - from)))
}

proof fn a_spellings_counts_rise(spelling: Spelling, keys: [List<Char>]) {
  require spelling.spells(keys)

  claim spelling.counts_rise_together()
  claim spelling.letters_before.size == keys.size + 1
    and spelling.letters_before[keys.size] == spelling.letters.size

  prove every a in 0..keys.size + 1 {
    every b in a..keys.size + 1 {
      spelling.letters_before[a] <= spelling.letters_before[b]
        and spelling.visible_before[a] <= spelling.visible_before[b]
        and (spelling.letters_before[a] == spelling.letters_before[b])
          == (spelling.visible_before[a] == spelling.visible_before[b])
    }
  }
}

proof fn numbers_repeat_as_letters_do(
  spelling: Spelling,
  keys: [List<Char>],
  piece: Piece,
  cost: Bits,
) {
  require spelling.spells(keys) and piece.start < keys.size and not keys[piece.start].is_empty()

  claim spelling.repeats(piece, cost) == repeats_letters(piece, keys, cost)
}
