// What counts as a repeat, sharing nothing with the code that finds one.
part of repeats

// The stretch is the same as the one that's `distance` characters before it.
spec fn is_copy<T: Exact>(keys: [T], start: Int, end: Int, distance: Int) -> Bool {
  1 <= distance <= start <= end <= keys.size
    and every at in start..end { keys[at] == keys[at - distance] }
}

// The piece copies an earlier stretch, either character for character or letter for letter.
pub spec fn is_repeat(piece: Piece, keys: [List<Char>], cost: Bits) -> Bool {
  is_exact_repeat(piece, keys, cost) or is_respelled_repeat(piece, keys, cost)
}

spec fn is_exact_repeat(piece: Piece, keys: [List<Char>], cost: Bits) -> Bool {
  length = piece.end - piece.start
  piece.kind == :repeat and piece.cost == cost and any distance in 1..keys.size {
    is_copy(keys, piece.start, piece.end, distance)
      and (length >= 3 or (length == 2 and distance <= 2))
  }
}

// Letters only differ from characters if some character folds to none or to several.
spec fn is_respelled_repeat(piece: Piece, keys: [List<Char>], cost: Bits) -> Bool {
  (any key in keys { key.size != 1 }) and repeats_letters(piece, keys, cost)
}

spec fn repeats_letters(piece: Piece, keys: [List<Char>], cost: Bits) -> Bool {
  if not (piece.start < piece.end <= keys.size) or keys[piece.start].is_empty() { return false }
  letters = spelled(keys, keys.size)
  from = spelled(keys, piece.start).size
  to = spelled(keys, piece.end).size
  length = visible_count(keys, piece.end) - visible_count(keys, piece.start)
  piece.kind == :repeat
    and piece.cost == cost
    and ((length >= 3 and is_copy_within(letters, from, to, from))
      or (length == 2 and is_copy_within(letters, from, to, to - from)))
}

// The stretch is the same as one that begins at most `reach` before it.
spec fn is_copy_within<T: Exact>(letters: [T], from: Int, to: Int, reach: Int) -> Bool {
  any distance in 1..reach + 1 { is_copy(letters, from, to, distance) }
}

// The letters of the first `count` keys.
spec fn spelled(keys: [List<Char>], count: Int) -> [[Char]] {
  if not (0 < count <= keys.size) { return [] }
  spelled(keys, count - 1) + letters_of(keys[count - 1])
}

spec fn letters_of(key: [Char]) -> [[Char]] {
  if key.size <= 3 { key.map(letter => [letter]) } else { [key] }
}

// How many of the first `count` keys aren't empty.
spec fn visible_count(keys: [List<Char>], count: Int) -> Int {
  if not (0 < count <= keys.size) { return 0 }
  visible_count(keys, count - 1) + if keys[count - 1].is_empty() { 0 } else { 1 }
}
