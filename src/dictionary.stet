// Words and their costs. Each word is stored as a key, from `LookAlikes.key`.
import ./scoring { Bits, Kind, Match, Piece, offer, offers }

pub type Dictionary {
  costs: Map<List<Char>, Bits> = Map(),
  // A lookup hashes its whole key, so a search only tries the sizes that some word has.
  sizes: Set<Size> = Set(),
  longest: Size = 0,
}
  claim every word, _ in @costs { word.size <= @longest and @sizes.has(word.size) }

pub fn Dictionary.new() -> Dictionary {
  claim every word: [Char] { not result.has(word) }

  Dictionary {}
}

pub fn Dictionary.has(self, word: [Char]) -> Bool { @costs.has(word) }

pub spec fn Dictionary.cost_of(self, word: [Char]) -> Bits? { @costs.get(word) }

// This is `before` as far as `word` goes, except that it may have been added at this cost.
pub spec fn Dictionary.gained(
  self,
  before: Dictionary,
  word: [Char],
  cost: Bits,
  is_added: Bool,
) -> Bool {
  if not is_added { return @cost_of(word) == before.cost_of(word) }
  @cost_of(word) is some(now) and now == min(cost, before.cost_of(word) else cost)
}

// A word that's added twice keeps the lower cost.
pub fn Dictionary.add(edit self, word: [Char], cost: Bits) {
  claim every other: [Char] { @has(other) == (other == word or (old self).has(other)) }
  claim every other: [Char] { @gained(old self, other, cost, other == word) }

  @costs[copy word] = min(cost, @costs.get(word) else cost)
  @sizes.add(word.size)
  @longest = max(@longest, word.size)
}

pub fn Dictionary.add_all(edit self, words: [List<Char>], cost: Bits) {
  claim every other: [Char] { @gained(old self, other, cost, words.has(other)) }

  for word in words { @add(word, cost) }
}

pub spec fn concatenated(keys: [List<Char>], start: Int, end: Int) -> [Char] {
  require 0 <= start <= end <= keys.size

  keys[start..end].flat_map(key => key)
}

// The piece's characters spell one of the words, and it has that word's cost.
pub spec fn Dictionary.prices(self, keys: [List<Char>], piece: Piece) -> Bool {
  piece.start < piece.end <= keys.size
    and @cost_of(concatenated(keys, piece.start, piece.end)) is some(cost)
    and cost == piece.cost
}

// Finds every word that's made of whole characters. `keys` has the key of each character.
pub fn Dictionary.find(self, keys: [List<Char>], kind: Kind, edit matches: [List<Match>]) {
  require matches.size == keys.size

  // However long the password is, a position gets at most one match for each size of word.
  claim every at in 0..keys.size { matches[at].size <= (old matches)[at].size + @longest + 1 }
  claim every piece: Piece {
    offers(matches, piece)
      == (offers(old matches, piece) or (piece.kind == kind and @prices(keys, piece)))
  }

  for start in 0..keys.size {
    invariant every at in 0..keys.size {
      matches[at].size <= (old matches)[at].size + if at < start { @longest + 1 } else { 0 }
    }

    invariant every piece: Piece {
      offers(matches, piece)
        == (offers(old matches, piece)
          or (piece.start < start and piece.kind == kind and @prices(keys, piece)))
    }

    @find_at(start, keys, kind, edit matches)
  }
}

fn Dictionary.find_at(
  self,
  start: Size,
  keys: [List<Char>],
  kind: Kind,
  edit matches: [List<Match>],
) {
  require start < keys.size and matches.size == keys.size

  claim every at in 0..keys.size {
    matches[at].size <= (old matches)[at].size + if at == start { @longest + 1 } else { 0 }
  }

  claim every piece: Piece {
    offers(matches, piece)
      == (offers(old matches, piece)
        or (piece.start == start and piece.kind == kind and @prices(keys, piece)))
  }

  var key = List<Char>(), end = start
  while end < keys.size {
    invariant start <= end <= keys.size
      and key == concatenated(keys, start, end)
      and key.size <= @longest
    invariant end == start or end == keys.size or not keys[end].is_empty()
    invariant every at in 0..keys.size {
      matches[at].size
        <= (old matches)[at].size + if at == start and end > start { key.size + 1 } else { 0 }
    }

    invariant every piece: Piece {
      offers(matches, piece)
        == (offers(old matches, piece)
          or (piece.start == start
            and piece.end <= end
            and piece.kind == kind
            and @prices(keys, piece)))
    }

    key.extend(keys[end])
    if key.size > @longest { return }  // The key only grows, so no word ends later either.

    // One match stands for the word with any number of the invisible characters after it.
    shortest = end + 1 - start
    end = skip_invisible(keys, start, end + 1)
    if @sizes.has(key.size) and @costs.get(key) is some(cost) {
      offer(edit matches, start, Match { kind, shortest, longest: end - start, cost })
    }
  }
}

// The first visible character from `from` on. A word that begins at `start` can end anywhere
// between the two.
fn skip_invisible(keys: [List<Char>], start: Size, from: Size) -> Size {
  require start <= from <= keys.size

  claim from <= result <= keys.size and (result == keys.size or not keys[result].is_empty())
  claim every end in from..result + 1 {
    concatenated(keys, start, end) == concatenated(keys, start, from)
  }

  var at = from
  while at < keys.size and keys[at].is_empty() { at += 1 }

  at
}
