// Finds stretches that repeat an earlier part of the password.
import ./scoring { Bits, Match, Piece, offer, offers }

// Two characters recur by chance too often to count, unless they do so at once, as in "abab".
const shortest_distant_repeat = 3

// A change of case makes at most three letters of one character. A longer key, such as a ligature
// of 18 letters, is compared whole, since the search is quadratic.
const most_letters = 3

// The stretch is the same as the one that's `distance` characters before it.
spec fn is_copy<T: Exact>(keys: [T], start: Int, end: Int, distance: Int) -> Bool {
  1 <= distance <= start <= end <= keys.size
    and every at in start..end { keys[at] == keys[at - distance] }
}

pub spec fn is_repeat(piece: Piece, keys: [List<Char>], cost: Bits) -> Bool {
  length = piece.end - piece.start
  piece.kind == :repeat and piece.cost == cost and any distance in 1..keys.size {
    is_copy(keys, piece.start, piece.end, distance)
      and (length >= 3 or (length == 2 and distance <= 2))
  }
}

// More repeats are found if a character folds to none or to several. Which ones is only tested.
pub spec fn may_be_hidden_repeat(piece: Piece, keys: [List<Char>], cost: Bits) -> Bool {
  piece.kind == :repeat and piece.cost == cost and any key in keys { key.size != 1 }
}

// `keys` has the key of each character, so a repeat in disguise is found too. A repeat may overlap
// what it copies, so "aaaaaa" is one character and one repeat.
pub fn find(keys: [List<Char>], cost: Bits, edit matches: [List<Match>]) {
  require matches.size == keys.size

  claim every piece: Piece {
    if offers(old matches, piece) or is_repeat(piece, keys, cost) {
      offers(matches, piece)
    } else {
      not offers(matches, piece) or may_be_hidden_repeat(piece, keys, cost)
    }
  }

  find_exact(keys, cost, edit matches)
  if keys.any(key => key.size != 1) { find_by_letters(keys, cost, edit matches) }
}

spec fn adds_only_repeats(matches: [List<Match>], before: [List<Match>], cost: Bits) -> Bool {
  every piece: Piece {
    offers(matches, piece) == offers(before, piece)
      or (offers(matches, piece) and piece.kind == :repeat and piece.cost == cost)
  }
}

// A copy can have more characters than its original, or fewer, as MASSE has beside maße. So this
// compares letters, and offers the copies that are made of whole characters.
fn find_by_letters(keys: [List<Char>], cost: Bits, edit matches: [List<Match>]) {
  require matches.size == keys.size

  claim adds_only_repeats(matches, old matches, cost)

  Spelling { letters, visible } = spell_out(keys)
  longest = longest_copies(letters)
  for index, first in visible {
    rest = visible[index..]
    if rest.get(1) is some(second) and follows_its_original(letters, first.from, second.to) {
      offer(edit matches, first.position, repeat_of(rest[..2], 2, cost))
    }

    count = rest.partition_point(each => each.to <= first.from + longest[first.from])
    if count < shortest_distant_repeat { continue }
    offer(edit matches, first.position, repeat_of(rest[..count], shortest_distant_repeat, cost))
  }
}

// Each letter has a number, which is quicker to compare than a key.
data Spelling { letters: List<Size>, visible: List<Visible> }

// The character at `position` has the letters `from..to`. Any after it are invisible until `next`.
data Visible { position: Size, next: Size, from: Size, to: Size }

fn spell_out(keys: [List<Char>]) -> Spelling {
  var numbers = Map<List<Char>, Size>(), letters = List<Size>(), visible = List<Visible>()
  for position, key in keys {
    if key.is_empty() {
      if edit visible.last() is some(last) { last.next += 1 }
      continue
    }

    from = letters.size
    for letter in key.chunks(if key.size <= most_letters { 1 } else { key.size }) {
      letters.push(numbers.get_or_insert(copy letter, numbers.size))
    }

    visible.push(Visible { position, next: position + 1, from, to: letters.size })
  }

  Spelling { letters, visible }
}

fn follows_its_original(letters: [Size], from: Size, to: Size) -> Bool {
  for distance in 1..=min(to - from, from) {
    if letters[from - distance..to - distance] == letters[from..to] { return true }
  }

  false
}

// A repeat that takes in at least `fewest` of these characters.
fn repeat_of(copied: [Visible], fewest: Size, cost: Bits) -> Match {
  start = copied[0].position
  Match {
    kind: :repeat,
    shortest: copied[fewest - 1].position + 1 - start,
    longest: copied[copied.size - 1].next - start,
    cost,
  }
}

fn find_exact(keys: [List<Char>], cost: Bits, edit matches: [List<Match>]) {
  require matches.size == keys.size

  claim every piece: Piece {
    offers(matches, piece) == (offers(old matches, piece) or is_repeat(piece, keys, cost))
  }

  for start, longest in longest_copies(keys) {
    invariant every piece: Piece {
      offers(matches, piece)
        == (offers(old matches, piece) or (piece.start < start and is_repeat(piece, keys, cost)))
    }

    if is_copied_pair(keys, start, 1) or is_copied_pair(keys, start, 2) {
      offer(edit matches, start, Match.whole(:repeat, 2, cost))
    }

    if longest < shortest_distant_repeat { continue }
    offer(edit matches, start, Match {
      kind: :repeat,
      shortest: shortest_distant_repeat,
      longest,
      cost,
    })
  }
}

fn is_copied_pair(keys: [List<Char>], start: Size, distance: Size) -> Bool {
  claim result == is_copy(keys, start, start + 2, distance)

  1 <= distance <= start
    and start + 2 <= keys.size
    and keys[start] == keys[start - distance]
    and keys[start + 1] == keys[start + 1 - distance]
}

// No copy from nearer than `reach` is longer than this one.
spec fn is_longest_copy<T: Exact>(keys: [T], start: Int, length: Int, reach: Int) -> Bool {
  every end in start + 1..keys.size + 1 {
    (end <= start + length) == any distance in 1..reach { is_copy(keys, start, end, distance) }
  }
}

// For each character, the length of the longest copy that begins there.
fn longest_copies<T: Equal>(keys: [T]) -> List<Size> {
  claim result.size == keys.size
  claim every start in 0..keys.size { is_longest_copy(keys, start, result[start], keys.size) }

  var longest = List<Size>.filled(keys.size, 0)
  for distance in 1..keys.size {
    invariant every start in 0..keys.size { is_longest_copy(keys, start, longest[start], distance) }

    lengthen_by_copies(keys, distance, edit longest)
  }

  longest
}

spec fn is_lengthened<T: Exact>(
  keys: [T],
  start: Int,
  distance: Int,
  before: Int,
  after: Int,
) -> Bool {
  every end in start + 1..keys.size + 1 {
    (end <= start + after) == (end <= start + before or is_copy(keys, start, end, distance))
  }
}

fn lengthen_by_copies<T: Equal>(keys: [T], distance: Size, edit longest: [Size]) {
  require 1 <= distance < keys.size and longest.size == keys.size

  claim every at in 0..keys.size {
    is_lengthened(keys, at, distance, (old longest)[at], longest[at])
  }

  var length = 0
  for start in reverse distance..keys.size {
    invariant is_copy(keys, start, start + length, distance)
    invariant start + length == keys.size or keys[start + length] != keys[start + length - distance]

    length = if keys[start] == keys[start - distance] { length + 1 } else { 0 }
    longest[start] = max(longest[start], length)
  }
}
