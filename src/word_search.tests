import random { Rng }

fn draw_text(edit rng: Rng, size: Int) -> Text {
  var text = ""
  for _ in 0..size { text.add(["a", "b", "\u{10ffff}"][rng.below(3)]) }
  text
}

// With so few letters, words overlap, and there are enough of them to share slots.
test "a search finds a word exactly when the text has one" (seed: u64) {
  var rng = random.new(seed)
  shortest = 1 + rng.below(12)
  var words = List<Text>()
  for _ in 0..rng.below(200) {
    size = shortest + rng.below(8)
    words.push(draw_text(edit rng, size))
  }

  search = WordSearch.new(Set.of(words.map(word => word.char_list())))
  for size in 0..40 {
    text = draw_text(edit rng, size)
    expect search.has_part_of(text.char_list()) == words.any(word => text.contains(word))
  }
}
