// Words and their costs. Each word is stored as a key, from `LookAlikes.key`.
import ./scoring { Bits, Kind, Match }

pub type Dictionary { costs: Map<List<Char>, Bits> = Map(), longest: Size = 0 }
  claim every word, _ in @costs { word.size <= @longest }

pub fn Dictionary.new() -> Dictionary {
  claim every word: [Char] { not result.has(word) }

  Dictionary {}
}

pub fn Dictionary.has(self, word: [Char]) -> Bool { @costs.has(word) }

pub spec fn Dictionary.cost_of(self, word: [Char]) -> Bits? { @costs.get(word) }

// This is `before` as far as `word` goes, except that it may have been added at this cost.
pub spec fn Dictionary.gained(
  self,
  before: Dictionary,
  word: [Char],
  cost: Bits,
  is_added: Bool,
) -> Bool {
  if not is_added { return @cost_of(word) == before.cost_of(word) }
  @cost_of(word) is some(now) and now == min(cost, before.cost_of(word) else cost)
}

// A word that's added twice keeps the lower cost.
pub fn Dictionary.add(edit self, word: [Char], cost: Bits) {
  claim every other: [Char] { @has(other) == (other == word or (old self).has(other)) }
  claim every other: [Char] { @gained(old self, other, cost, other == word) }

  @costs[copy word] = min(cost, @costs.get(word) else cost)
  @longest = max(@longest, word.size)
}

pub fn Dictionary.add_all(edit self, words: [List<Char>], cost: Bits) {
  claim every other: [Char] { @gained(old self, other, cost, words.has(other)) }

  for at, word in words {
    invariant every other: [Char] { @gained(old self, other, cost, words[..at].has(other)) }

    @add(word, cost)
  }
}

// Whether any of the words is somewhere in `key`.
pub fn Dictionary.has_part_of(self, key: [Char]) -> Bool {
  claim result == any start in 0..key.size {
    any size in 1..key.size - start + 1 { @has(key[start..][..size]) }
  }

  for start in 0..key.size {
    if @has_start_of(key[start..]) { return true }
  }

  false
}

pub fn Dictionary.has_start_of(self, key: [Char]) -> Bool {
  claim result == any size in 1..key.size + 1 { @has(key[..size]) }

  for size in 1..min(@longest, key.size) + 1 {
    if @has(key[..size]) { return true }
  }

  false
}

// Finds every word that's made of whole characters. `keys` has the key of each character.
pub fn Dictionary.find(self, keys: [List<Char>], kind: Kind, edit matches: [List<Match>]) {
  for start in 0..keys.size {
    var key = List<Char>()
    for end in start + 1..=keys.size {
      key.extend(keys[end - 1])
      if key.size > @longest { break }
      cost = @costs.get(key) else continue
      matches[start].push(Match.whole(kind, end - start, cost))
    }
  }
}
