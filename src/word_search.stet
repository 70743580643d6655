// Looks for many words at once inside a password, which may be very long.
import ./hashes { Hashes, hash_of }

// What's been hashed to a slot. Many stretches share one, so it can only rule a stretch out.
type Slot = unused | beginning | word

// Without these, a short list would have so few slots that many stretches shared a word's, and an
// empty list would have none. The exact number only affects speed.
const spare_slots = 1024

// From each position, a search tries the sizes that some word has, shortest first. It stops at a
// stretch that no word begins with, which is nearly always one of the first few.
pub type WordSearch { words: Set<List<Char>>, sizes: List<Size>, slots: List<Slot> }
  claim @slots.size > 0 and is_ascending(@sizes)
  claim every word in @words { @sizes.has(word.size) and leads_to(@slots, @sizes, word) }

spec fn is_ascending(sizes: [Size]) -> Bool {
  every later in 0..sizes.size {
    every earlier in 0..later { sizes[earlier] <= sizes[later] }
  }
}

spec fn slot_of(slots: [Slot], stretch: [Char]) -> Slot {
  require slots.size > 0

  slots[Int(hash_of(stretch)) % slots.size]
}

// A search that's reading this word goes on to its end, and then looks it up.
spec fn leads_to(slots: [Slot], sizes: [Size], word: [Char]) -> Bool {
  require slots.size > 0

  slot_of(slots, word) == :word
    and every size in sizes { size >= word.size or slot_of(slots, word[..size]) != :unused }
}

pub fn WordSearch.new(take words: Set<List<Char>>) -> WordSearch {
  claim every word: [Char] { result.has(word) == (old words).has(word) }

  word_sizes: List<Size> = words.map(word => word.size)
  sizes = Set.of(word_sizes).keys().sorted()

  // A word uses at most one slot for each of its characters, so most stay unused.
  var slots = List<Slot>.filled(spare_slots + 2 * word_sizes.sum(), :unused)
  for word in words {
    invariant slots.size > 0
    invariant every done in words { _rest.has(done) or leads_to(slots, sizes, done) }

    fill_slots(edit slots, sizes, word)
  }

  WordSearch { words, sizes, slots }
}

fn fill_slots(edit slots: [Slot], sizes: [Size], word: [Char]) {
  proved require slots.size > 0 and is_ascending(sizes)

  claim leads_to(slots, sizes, word)

  // A slot only moves up, from unused to beginning to word, so no other word is lost.
  claim every at in 0..slots.size { Int(slots[at]) >= Int((old slots)[at]) }

  beginnings = hashes.of_beginnings(word)
  for size in sizes {
    if size >= word.size { break }
    at = Int(beginnings[size]) % slots.size
    if slots[at] != :word { slots[at] = :beginning }
  }

  slots[Int(beginnings[word.size]) % slots.size] = :word
}

pub fn WordSearch.has(self, word: [Char]) -> Bool { @words.has(word) }

// Whether any of the words is somewhere in `key`.
pub fn WordSearch.has_part_of(self, key: [Char]) -> Bool {
  claim result == any start in 0..key.size {
    any size in 1..key.size - start + 1 { @has(key[start..][..size]) }
  }

  longest = @sizes.last() else return false
  hashed = Hashes.new(key, min(longest, key.size))
  for start in 0..key.size {
    if @has_word_at(start, key, hashed) { return true }
  }

  false
}

fn WordSearch.has_word_at(self, start: Size, key: [Char], hashed: Hashes) -> Bool {
  proved require start < key.size and hashed.are_of(key)
  proved require every size in @sizes { min(size, key.size) <= hashed.longest() }

  claim result == any size in 1..key.size - start + 1 { @has(key[start..][..size]) }

  for index, size in @sizes {
    invariant every i in 0..index {
      start + @sizes[i] <= key.size and (@sizes[i] == 0 or not @has(key[start..][..@sizes[i]]))
    }

    if start + size > key.size { return false }
    match @slots[Int(hashed.of_stretch(start, size)) % @slots.size] {
      :unused => return false
      :beginning => {}
      :word => if size > 0 and @has(key[start..][..size]) { return true }
    }
  }

  false
}
