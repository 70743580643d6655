// Finds stretches that repeat an earlier part of the password.
import ./scoring { Bits, Match, Piece, offer, offers }

// Two characters recur by chance too often to count, unless they do so at once, as in "abab".
const shortest_distant_repeat = 3

// The stretch is the same as the one that's `distance` characters before it.
spec fn is_copy(keys: [List<Char>], start: Int, end: Int, distance: Int) -> Bool {
  1 <= distance <= start <= end <= keys.size
    and every at in start..end { keys[at] == keys[at - distance] }
}

pub spec fn is_repeat(piece: Piece, keys: [List<Char>], cost: Bits) -> Bool {
  length = piece.end - piece.start
  piece.kind == :repeat and piece.cost == cost and any distance in 1..keys.size {
    is_copy(keys, piece.start, piece.end, distance)
      and (length >= 3 or (length == 2 and distance <= 2))
  }
}

// Where there are invisible characters, more repeats are found. Which ones is only tested.
pub spec fn may_be_hidden_repeat(piece: Piece, keys: [List<Char>], cost: Bits) -> Bool {
  piece.kind == :repeat and piece.cost == cost and any key in keys { key.is_empty() }
}

// `keys` has the key of each character, so a repeat in disguise is found too. A repeat may overlap
// what it copies, so "aaaaaa" is one character and one repeat.
pub fn find(keys: [List<Char>], cost: Bits, edit matches: [List<Match>]) {
  require matches.size == keys.size

  claim every piece: Piece {
    if offers(old matches, piece) or is_repeat(piece, keys, cost) {
      offers(matches, piece)
    } else {
      not offers(matches, piece) or may_be_hidden_repeat(piece, keys, cost)
    }
  }

  find_exact(keys, cost, edit matches)
  if keys.any(key => key.is_empty()) { find_among_visible(keys, cost, edit matches) }
}

spec fn adds_only_repeats(matches: [List<Match>], before: [List<Match>], cost: Bits) -> Bool {
  every piece: Piece {
    offers(matches, piece) == offers(before, piece)
      or (offers(matches, piece) and piece.kind == :repeat and piece.cost == cost)
  }
}

// An invisible character or a loose accent has an empty key, and mustn't hide a repeat.
fn find_among_visible(keys: [List<Char>], cost: Bits, edit matches: [List<Match>]) {
  require matches.size == keys.size

  claim adds_only_repeats(matches, old matches, cost)

  var positions = List<Size>()
  for at, key in keys {
    if not key.is_empty() { positions.push(at) }
  }

  var among_visible = List.filled(positions.size, List<Match>())
  find_exact(positions.map(at => keys[at]), cost, edit among_visible)
  for index, start in positions {
    invariant adds_only_repeats(matches, old matches, cost)

    for found in among_visible[index] {
      offer(edit matches, start, Match {
        kind: :repeat,
        shortest: positions[index + found.shortest - 1] + 1 - start,
        longest: (positions.get(index + found.longest) else keys.size) - start,
        cost,
      })
    }
  }
}

fn find_exact(keys: [List<Char>], cost: Bits, edit matches: [List<Match>]) {
  require matches.size == keys.size

  claim every piece: Piece {
    offers(matches, piece) == (offers(old matches, piece) or is_repeat(piece, keys, cost))
  }

  for start, longest in longest_copies(keys) {
    invariant every piece: Piece {
      offers(matches, piece)
        == (offers(old matches, piece) or (piece.start < start and is_repeat(piece, keys, cost)))
    }

    if is_copied_pair(keys, start, 1) or is_copied_pair(keys, start, 2) {
      offer(edit matches, start, Match.whole(:repeat, 2, cost))
    }

    if longest < shortest_distant_repeat { continue }
    offer(edit matches, start, Match {
      kind: :repeat,
      shortest: shortest_distant_repeat,
      longest,
      cost,
    })
  }
}

fn is_copied_pair(keys: [List<Char>], start: Size, distance: Size) -> Bool {
  claim result == is_copy(keys, start, start + 2, distance)

  1 <= distance <= start
    and start + 2 <= keys.size
    and keys[start] == keys[start - distance]
    and keys[start + 1] == keys[start + 1 - distance]
}

// No copy from nearer than `reach` is longer than this one.
spec fn is_longest_copy(keys: [List<Char>], start: Int, length: Int, reach: Int) -> Bool {
  every end in start + 1..keys.size + 1 {
    (end <= start + length) == any distance in 1..reach { is_copy(keys, start, end, distance) }
  }
}

// For each character, the length of the longest copy that begins there.
fn longest_copies(keys: [List<Char>]) -> List<Size> {
  claim result.size == keys.size
  claim every start in 0..keys.size { is_longest_copy(keys, start, result[start], keys.size) }

  var longest = List<Size>.filled(keys.size, 0)
  for distance in 1..keys.size {
    invariant every start in 0..keys.size { is_longest_copy(keys, start, longest[start], distance) }

    lengthen_by_copies(keys, distance, edit longest)
  }

  longest
}

spec fn is_lengthened(
  keys: [List<Char>],
  start: Int,
  distance: Int,
  before: Int,
  after: Int,
) -> Bool {
  every end in start + 1..keys.size + 1 {
    (end <= start + after) == (end <= start + before or is_copy(keys, start, end, distance))
  }
}

fn lengthen_by_copies(keys: [List<Char>], distance: Size, edit longest: [Size]) {
  require 1 <= distance < keys.size and longest.size == keys.size

  claim every at in 0..keys.size {
    is_lengthened(keys, at, distance, (old longest)[at], longest[at])
  }

  var length = 0
  for start in reverse distance..keys.size {
    invariant is_copy(keys, start, start + length, distance)
    invariant start + length == keys.size or keys[start + length] != keys[start + length - distance]

    length = if keys[start] == keys[start - distance] { length + 1 } else { 0 }
    longest[start] = max(longest[start], length)
  }
}
