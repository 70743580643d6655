// Takes away the differences between spellings that no policy should care about.
import unicode

// The characters that are counted and scored. An accented letter is one character, whether it was
// typed as one code point or as two.
pub fn characters(text: Str) -> List<Char> { unicode.nfc(text).char_list() }

// The character without its case, accents or width. That can be several characters, as ß is ss, or
// none, as for a zero-width space.
pub fn fold_character(character: Char) -> List<Char> {
  if Int(character) < 128 { return [character.lower_ascii()] }

  // Unicode's folding alone keeps the dotless ı apart from its capital I, so this goes by capitals.
  caseless = unicode.fold_full(unicode.upper(unicode.nfkd("{character}")))
  unicode.nfkd(caseless).char_list().filter(each => not is_ignored(each))
}

pub fn fold(text: Str) -> List<Char> { characters(text).flat_map(fold_character) }

// Accents have to go, since a change of case can add one or take one away, as between İ and i.
fn is_ignored(character: Char) -> Bool {
  character is '\u{300}'..='\u{36f}' or unicode.is_default_ignorable(character)
}
