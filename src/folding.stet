// Takes away the differences between spellings that no policy should care about.
import unicode

// The characters that are counted and scored. An accented letter is one character, whether it was
// typed as one code point or as two.
pub fn characters(text: Str) -> List<Char> { unicode.nfc(text).char_list() }

// Whether `characters` could ever give this one. The Kelvin sign, for example, always becomes K.
pub fn survives_joining(character: Char) -> Bool {
  Int(character) < 128 or characters("{character}") == [character]
}

// The Kirat Rai vowel sign E. It's the only letter that joins a copy of itself, to make another.
pub const self_joining_letter: Char = '\u{16d67}'

// Every character that joins a copy of itself. The other two are marks, and so are in no class.
pub const self_joining: [Char; 3] = [self_joining_letter, '\u{113c2}', '\u{1611e}']

// What's true of every list that `characters` gives. That's a fact of Unicode, which isn't proved.
pub spec fn is_joined(characters: [Char]) -> Bool {
  (every character in characters { survives_joining(character) })
    and every at in 1..characters.size {
      characters[at - 1] != characters[at] or not self_joining.has(characters[at])
    }
}

pub fn looks_joined(characters: [Char]) -> Bool {
  claim result == is_joined(characters)

  for at in 1..characters.size {
    if characters[at - 1] == characters[at] and self_joining.has(characters[at]) { return false }
  }

  characters.all(survives_joining)
}

// The character without its case, accents or width, or a digit's script. That can be several
// characters, as ß is ss, or none, as for a zero-width space.
pub fn fold_character(character: Char) -> List<Char> {
  if Int(character) < 128 { return [character.lower_ascii()] }

  // Unicode's folding alone keeps the dotless ı apart from its capital I, so this goes by capitals.
  caseless = unicode.fold_full(unicode.upper(unicode.nfkd("{character}")))
  unicode.nfkd(caseless).char_list().filter(each => not is_ignored(each)).map(with_plain_digit)
}

pub fn folds_to_nothing(character: Char) -> Bool {
  Int(character) >= 128 and fold_character(character).is_empty()
}

// Any script's decimal digit as one of 0 to 9, and any other character as it is.
pub fn with_plain_digit(character: Char) -> Char {
  if Int(character) < 128 { return character }
  value = unicode.digit_value(character) else return character
  Char("0123456789"[value])
}

// Takes away the case and nothing else. It goes by capitals, for the sake of Turkish ı and İ.
pub fn without_case(character: Char) -> Char {
  if Int(character) < 128 { return character.lower_ascii() }
  unicode.lower_char(unicode.upper_char(unicode.fold_char(character)))
}

// Folds each code point where it was typed. Normalizing first would move marks, such as a
// dakuten, according to the letter that they're on, and so swapping that letter could undo a ban.
pub fn fold(text: Str) -> List<Char> { text.char_list().flat_map(fold_character) }

// Folds the characters that are scored. Only the order of its marks can differ from `fold`'s.
pub fn fold_as_scored(text: Str) -> List<Char> { characters(text).flat_map(fold_character) }

// The marks on a letter can be typed in any order. This puts them in the one that's scored, where a
// mark that joins its letter comes first.
pub fn with_marks_as_scored(folded: [Char]) -> List<Char> { fold_as_scored(text_of(folded)) }

// Puts the marks in NFD's order, which is the same whatever letter they're on.
pub fn with_marks_sorted(folded: [Char]) -> List<Char> { fold(unicode.nfd(text_of(folded))) }

fn text_of(folded: [Char]) -> Text {
  var text = ""
  for character in folded { text.push_char(character) }
  text
}

pub fn has_marks(folded: [Char]) -> Bool { folded.any(is_mark) }

fn is_mark(character: Char) -> Bool {
  Int(character) >= 128
    and unicode.category(character) is :nonspacing_mark | :spacing_mark | :enclosing_mark
}

// The folded word, with its marks in each order that it's looked for in.
pub fn spellings(word: Str) -> List<List<Char>> {
  claim result.has(fold(word))

  typed = fold(word)
  if not has_marks(typed) { return [typed] }
  [fold(unicode.nfd(word)), fold_as_scored(word), with_marks_sorted(typed), typed]
}

// Accents have to go, since a change of case can add one or take one away, as between İ and i.
fn is_ignored(character: Char) -> Bool {
  is_accent(character) or unicode.is_default_ignorable(character)
}

// Hebrew's and Arabic's marks are optional, and the tatweel (U+0640) only stretches a word, so they
// count as accents. Other scripts' marks are part of a word.
fn is_accent(character: Char) -> Bool {
  match character {
    '\u{300}'..='\u{36f}' | '\u{640}' => true
    else => is_in_a_block_with_accents(character)
      and unicode.category(character) is :nonspacing_mark | :enclosing_mark
  }
}

table is_in_a_block_with_accents(character: Char) -> Bool {
  '\u{483}'..='\u{489}'     => true  // Cyrillic
  '\u{590}'..='\u{6ff}'     => true  // Hebrew and Arabic
  '\u{870}'..='\u{8ff}'     => true  // Arabic Extended-B and A
  '\u{1ab0}'..='\u{1aff}'   => true  // Combining Diacritical Marks Extended
  '\u{1dc0}'..='\u{1dff}'   => true  // Combining Diacritical Marks Supplement
  '\u{20d0}'..='\u{20ff}'   => true  // Combining Diacritical Marks for Symbols
  '\u{2de0}'..='\u{2dff}'   => true  // Cyrillic Extended-A
  '\u{a66f}'..='\u{a69f}'   => true  // Cyrillic Extended-B
  '\u{fb1e}'                => true  // Hebrew's varika
  '\u{fe20}'..='\u{fe2f}'   => true  // Combining Half Marks
  '\u{10ec0}'..='\u{10eff}' => true  // Arabic Extended-C
  else                      => false
}
