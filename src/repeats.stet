// Finds stretches that repeat an earlier part of the password.
part repeat_rules, repeat_proofs

import ./scoring { Bits, Match, Piece, offer, offers }

// Two characters recur by chance too often to count, unless they do so at once, as in "abab".
const shortest_distant_repeat = 3

// A change of case makes at most three letters of one character. A longer key, such as a ligature
// of 18 letters, is compared whole, since the search is quadratic.
const most_letters = 3

// `keys` has the key of each character, so a repeat in disguise is found too. A repeat may overlap
// what it copies, so "aaaaaa" is one character and one repeat.
pub fn find(keys: [List<Char>], cost: Bits, edit matches: [List<Match>]) {
  require matches.size == keys.size

  claim every piece: Piece {
    offers(matches, piece) == (offers(old matches, piece) or is_repeat(piece, keys, cost))
  }

  find_exact(keys, cost, edit matches)
  if keys.any(key => key.size != 1) { find_by_letters(keys, cost, edit matches) }
}

// A copy can have more characters than its original, or fewer, as MASSE has beside maße. So this
// compares letters, and offers the copies that are made of whole characters.
fn find_by_letters(keys: [List<Char>], cost: Bits, edit matches: [List<Match>]) {
  require matches.size == keys.size

  claim every piece: Piece {
    offers(matches, piece) == (offers(old matches, piece) or repeats_letters(piece, keys, cost))
  }

  spelling = spell_out(keys)
  proof a_spellings_counts_rise(spelling, keys)
  longest = longest_copies(spelling.letters)
  for start, key in keys {
    invariant every piece: Piece {
      offers(matches, piece)
        == (offers(old matches, piece)
          or (piece.start < start and repeats_letters(piece, keys, cost)))
    }

    if key.is_empty() { continue }
    prove every piece: Piece {
      if piece.start == start {
        spelling.repeats(piece, cost) == repeats_letters(piece, keys, cost)
      }
    } by {
      numbers_repeat_as_letters_do(spelling, keys, piece, cost)
    }

    spelling.find_at(start, longest[spelling.letters_before[start]], cost, edit matches)
  }
}

// Each letter has a number, which is quicker to compare than a key.
data Spelling {
  letters: List<Size>,
  // For each position, and for the end, how many letters and visible characters come before it.
  letters_before: List<Size>,
  visible_before: List<Size>,
}

fn spell_out(keys: [List<Char>]) -> Spelling {
  claim result.spells(keys)

  var numbers = Map<List<Char>, Size>(), letters = List<Size>()
  var letters_before: List<Size> = [0], visible_before: List<Size> = [0]
  for position, key in keys {
    invariant is_numbering(numbers) and are_numbered(letters, spelled(keys, position), numbers)
    invariant letters_before.size == position + 1 and visible_before.size == position + 1
    invariant every at in 0..position + 1 {
      letters_before[at] == spelled(keys, at).size and visible_before[at] == visible_count(keys, at)
    }

    for at, letter in split_into_letters(key) {
      invariant is_numbering(numbers)
      invariant are_numbered(letters, spelled(keys, position) + letters_of(key)[..at], numbers)

      letters.push(numbers.get_or_insert(letter, numbers.size))
    }

    letters_before.push(letters.size)
    visible_before.push(visible_before[position] + if key.is_empty() { 0 } else { 1 })
  }

  Spelling { letters, letters_before, visible_before }
}

fn split_into_letters(key: [Char]) -> List<List<Char>> {
  claim result == letters_of(key)

  if key.size <= most_letters { key.map(letter => [letter]) } else { [copy key] }
}

// `copied` is the number of letters in the longest copy that begins at this visible character.
fn Spelling.find_at(self, start: Size, copied: Size, cost: Bits, edit matches: [List<Match>]) {
  require start < matches.size and @letters_before.size == matches.size + 1
  proved require @counts_rise_together()
  proved require is_longest_copy(@letters, @letters_before[start], copied, @letters.size)
  proved require @letters_before[matches.size] == @letters.size

  claim every piece: Piece {
    offers(matches, piece)
      == (offers(old matches, piece) or (piece.start == start and @repeats(piece, cost)))
  }

  from = @letters_before[start]
  pair_end = first_reaching(@visible_before, @visible_before[start] + 2)
  distant_end = first_reaching(@visible_before, @visible_before[start] + shortest_distant_repeat)
  too_far = first_reaching(@letters_before, from + copied + 1)

  if pair_end < distant_end and follows_its_original(@letters, from, @letters_before[pair_end]) {
    offer(edit matches, start, Match {
      kind: :repeat,
      shortest: pair_end - start,
      longest: distant_end - 1 - start,
      cost,
    })
  }

  if distant_end < too_far {
    offer(edit matches, start, Match {
      kind: :repeat,
      shortest: distant_end - start,
      longest: too_far - 1 - start,
      cost,
    })
  }
}

// The first position whose count is at least `least`, or one past the last.
fn first_reaching(counts: [Size], least: Int) -> Size {
  proved require every a in 0..counts.size {
    every b in a..counts.size { counts[a] <= counts[b] }
  }

  claim result <= counts.size
    and every at in 0..counts.size { (at < result) == (counts[at] < least) }

  counts.partition_point(count => count < least)
}

fn follows_its_original(letters: [Size], from: Size, to: Size) -> Bool {
  require from <= to <= letters.size

  claim result == is_copy_within(letters, from, to, to - from)

  for distance in 1..min(to - from, from) + 1 {
    if letters[from - distance..to - distance] == letters[from..to] { return true }
  }

  false
}

fn find_exact(keys: [List<Char>], cost: Bits, edit matches: [List<Match>]) {
  require matches.size == keys.size

  claim every piece: Piece {
    offers(matches, piece) == (offers(old matches, piece) or is_exact_repeat(piece, keys, cost))
  }

  for start, longest in longest_copies(keys) {
    invariant every piece: Piece {
      offers(matches, piece)
        == (offers(old matches, piece)
          or (piece.start < start and is_exact_repeat(piece, keys, cost)))
    }

    if is_copied_pair(keys, start, 1) or is_copied_pair(keys, start, 2) {
      offer(edit matches, start, Match.whole(:repeat, 2, cost))
    }

    if longest < shortest_distant_repeat { continue }
    offer(edit matches, start, Match {
      kind: :repeat,
      shortest: shortest_distant_repeat,
      longest,
      cost,
    })
  }
}

fn is_copied_pair(keys: [List<Char>], start: Size, distance: Size) -> Bool {
  claim result == is_copy(keys, start, start + 2, distance)

  1 <= distance <= start
    and start + 2 <= keys.size
    and keys[start] == keys[start - distance]
    and keys[start + 1] == keys[start + 1 - distance]
}

// No copy from nearer than `reach` is longer than this one.
spec fn is_longest_copy<T: Exact>(keys: [T], start: Int, length: Int, reach: Int) -> Bool {
  every end in start + 1..keys.size + 1 {
    (end <= start + length) == any distance in 1..reach { is_copy(keys, start, end, distance) }
  }
}

// For each character, the length of the longest copy that begins there.
fn longest_copies<T: Equal>(keys: [T]) -> List<Size> {
  claim result.size == keys.size
  claim every start in 0..keys.size { is_longest_copy(keys, start, result[start], keys.size) }

  var longest = List<Size>.filled(keys.size, 0)
  for distance in 1..keys.size {
    invariant every start in 0..keys.size { is_longest_copy(keys, start, longest[start], distance) }

    lengthen_by_copies(keys, distance, edit longest)
  }

  longest
}

spec fn is_lengthened<T: Exact>(
  keys: [T],
  start: Int,
  distance: Int,
  before: Int,
  after: Int,
) -> Bool {
  every end in start + 1..keys.size + 1 {
    (end <= start + after) == (end <= start + before or is_copy(keys, start, end, distance))
  }
}

fn lengthen_by_copies<T: Equal>(keys: [T], distance: Size, edit longest: [Size]) {
  require 1 <= distance < keys.size and longest.size == keys.size

  claim every at in 0..keys.size {
    is_lengthened(keys, at, distance, (old longest)[at], longest[at])
  }

  var length = 0
  for start in reverse distance..keys.size {
    invariant is_copy(keys, start, start + length, distance)
    invariant start + length == keys.size or keys[start + length] != keys[start + length - distance]

    length = if keys[start] == keys[start - distance] { length + 1 } else { 0 }
    longest[start] = max(longest[start], length)
  }
}
