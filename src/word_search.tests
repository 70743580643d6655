import random
import ./helpers { draw_text }

const letters = "ab\u{10ffff}".char_list()

// With so few letters, words overlap, and there are enough of them to share slots.
test "a search finds a word exactly when the text has one" (seed: u64) {
  var rng = random.new(seed)
  shortest = 1 + rng.below(12)
  var words = List<Text>()
  for _ in 0..rng.below(200) {
    words.push(draw_text(edit rng, letters, shortest, shortest + 7))
  }

  search = WordSearch.new(Set.of(words.map(word => word.char_list())))
  for size in 0..40 {
    text = draw_text(edit rng, letters, size, size)
    expect search.has_part_of(text.char_list()) == words.any(word => text.contains(word))
  }
}
