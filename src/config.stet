// A policy as its organization writes it, in Stet or in JSON.
import json { Json }
import ./bands { Band, Bands }
import ./classes { CharacterClass }
import ./folding
import ./keyboard { Row, us_qwerty }
import ./scoring { Bits }

pub data Config {
  name: Name,
  min_length: Length,
  max_length: Length,
  min_band: Band = :fair,
  bands: Bands = Bands {},
  costs: Costs = Costs {},
  banned: List<WordList> = [],
  look_alikes: List<LookAlikeGroup> = [],
  keyboard: List<Row> = us_qwerty,
  characters: Characters = Characters {},
}

pub Config is Json

// A name is printed as it is, so a line break in one could forge another policy's verdict.
pub type Name = Text
  where not it.is_blank(), "can't be blank",
    not it.char_list().any(each => each.is_unsafe_to_print()), "can't have control characters"

// In characters, as `folding.characters` counts them.
pub type Length = Int where 1 <= it <= 0xffff_ffff

// Which characters a password needs, and which it may have.
pub data Characters {
  min_lower: Count = 0,
  min_upper: Count = 0,
  min_letters: Count = 0,
  min_digits: Count = 0,
  min_symbols: Count = 0,
  min_kinds: KindCount = 0,  // of lowercase, uppercase, digit and symbol
  allowed: Alphabet? = none,
  forbidden: Text = "",  // even if it's in `allowed`
  ascii_only: Bool = false,
  passphrase_length: Length? = none,  // A password this long is excused from the six minimums.
}

pub type Count = Int where it >= 0
pub type KindCount = Int where 0 <= it <= 4

// Each character stands for itself, so "a-z" is three of them and not a range.
pub type Alphabet = Text where not it.is_empty(), "can't be empty"

pub fn Characters.minimum(self, class: CharacterClass) -> Count {
  match class {
    :lower => @min_lower
    :upper => @min_upper
    :letter => @min_letters
    :digit => @min_digits
    :symbol => @min_symbols
  }
}

pub fn Characters.is_passphrase(self, length: Int) -> Bool {
  @passphrase_length is some(least) and length >= least
}

// What each kind of piece adds to a score.
pub data Costs {
  character: Bits = 3,  // a character that's part of no pattern
  word: Bits = 10,      // a word from a list that has no cost of its own
  detail: Bits = 2,     // one of the user's own details
  date: Bits = 12,
  year: Bits = 6,
  repeat: Bits = 3,
  sequence: Bits = 6,
  keyboard_run: Bits = 4,
  keyboard_key: Bits = 1,  // added for each key in a keyboard run
}

pub data WordList { words: List<Word>, scope: Scope = :whole, cost: Bits? = none }

// Whether a word is banned only as the whole password, or also inside a longer one.
pub type Scope = whole | anywhere

// An empty word would be found inside every password. One with a control character, such as what's
// left of a Windows line ending, would ban nothing that people type.
pub type Word = Text
  where not folding.fold(it).is_empty(), "can't be empty",
    not it.chars.any(is_control), "can't have control characters"

fn is_control(character: Char) -> Bool { character is '\u{0}'..='\u{1f}' | '\u{7f}'..='\u{9f}' }

// Characters that can stand in for one another, such as "a@4". One such as ß is refused, since its
// capital is SS, and so a change of case would undo the substitution.
pub type LookAlikeGroup = Text
  where has_only_single_characters(it),
    "can only have characters that stay single in every case and form",
    not has_a_lone_mark(it), "can't have a mark as a look-alike of its own"

// NFC splits some letters as well as joining others, so the group is tested both ways. As it's
// written, an accent may be a code point of its own, which folds to nothing.
fn has_only_single_characters(group: Str) -> Bool {
  group.char_list().all(written => folding.fold_character(written).size <= 1)
    and folding.characters(group).all(character => folding.fold_character(character).size == 1)
}

// A letter's marks can be typed in any order, which can't be undone once one has been swapped.
fn has_a_lone_mark(group: Str) -> Bool {
  folding.has_marks(folding.characters(group)) or folding.has_marks(folding.fold(group))
}

// The least score that the policy accepts.
pub fn Config.min_bits(self) -> Bits { @bands.least_bits(@min_band) }

// A misspelled field is an error, so that a rule can't go missing unnoticed.
pub fn parse(source: [u8]) -> Config {
  parsed = json.decode_strict<Config>(source)

  // A second reading is slow if the lists are long. JSON has only one way to write a null, so a
  // source without those letters can skip it.
  if source.contains("null") { _ = json.decode<NullCheck>(source) }
  parsed
}

// `passphrase_length` can't be null, but `allowed` can. The decoder only refuses nulls for a whole
// record, so the field is read again in one of its own.
data NullCheck is Json { characters: Passphrase = Passphrase {} }
data Passphrase { passphrase_length: Length? = none }

Passphrase is Json { null_is_none = false }
