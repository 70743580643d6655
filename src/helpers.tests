// What several files of tests share. The models use these too, so none of them folds or judges.
import random { Rng }
import unicode
import ./config { Characters, Config }

pub fn all_characters() -> List<Char> {
  var characters = List<Char>()
  for code in 0..=0x10ffff {
    if Char.of(u32(code)) is some(character) { characters.push(character) }
  }

  characters
}

// Only the surrogates are missing.
expect all_characters().size == 0x110000 - 0x800

// Leaves out the code points that are unassigned or for private use.
pub fn assigned_characters() -> List<Char> {
  all_characters()
    .filter(character => unicode.category(character) is not :unassigned | :private_use)
}

pub fn as_text(characters: [Char]) -> Text { characters.map(character => "{character}").join("") }

// From `least` to `most` characters of the alphabet.
pub fn draw_text(edit rng: Rng, alphabet: [Char], least: Int, most: Int) -> Text {
  var text = ""
  for _ in 0..least + rng.below(most - least + 1) {
    text.push_char(alphabet[rng.below(alphabet.size)])
  }

  text
}

// A policy whose only demands are these rules for characters, and its longest password.
pub fn asking(name: Str, characters: Characters, max_length: Int = 64) -> Config {
  Config { name, min_length: 1, max_length, min_band: :weak, characters }
}
