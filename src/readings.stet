// Reads a password through its disguises, for the sake of dates, sequences and keyboard runs.
import unicode
import ./folding { fold_character }

pub data Readings {
  // What each character can be read as, plainest first. Ignored characters are left out.
  visible: List<List<Char>>,
  // For each position, and for the end, how many characters before it aren't ignored.
  visible_before: List<Size>,
}

pub fn Readings.new(characters: [Char]) -> Readings {
  claim result.visible_before.size == characters.size + 1 and result.visible_before[0] == 0
  claim result.visible_before[characters.size] == result.visible.size
  claim every at in 0..characters.size {
    is_read(characters, at, result.visible, result.visible_before)
  }

  // If nothing is ignored, nothing moves.
  claim if result.visible.size == characters.size {
    every at in 0..characters.size + 1 { result.visible_before[at] == at }
  }

  var visible = List<List<Char>>(), visible_before: List<Size> = [0]
  for at, character in characters {
    invariant visible_before.size == at + 1
      and visible_before[0] == 0
      and visible_before[at] == visible.size
    invariant if visible.size == at {
      every done in 0..at + 1 { visible_before[done] == done }
    }

    if not fold_character(character).is_empty() { visible.push(readings_at(characters, at)) }
    visible_before.push(visible.size)
  }

  Readings { visible, visible_before }
}

// Each character, read only as itself.
pub fn as_typed(characters: [Char]) -> List<List<Char>> { characters.map(character => [character]) }

pub fn plainest(readings: [List<Char>]) -> List<Char> { readings.map(options => options[0]) }

// The character is left out if it's ignored, and otherwise has the next place in `visible`.
spec fn is_read(
  characters: [Char],
  at: Int,
  visible: [List<Char>],
  visible_before: [Size],
) -> Bool {
  require 0 <= at < characters.size and at + 1 < visible_before.size

  place = visible_before[at]
  if fold_character(characters[at]).is_empty() { return visible_before[at + 1] == place }
  visible_before[at + 1] == place + 1
    and place < visible.size
    and visible[place] == readings_at(characters, at)
}

// Folding alone would lose a run through the ö key once any of it was disguised. So a character can
// also be read as typed, or with some of its accents, which may be the characters after it.
fn readings_at(characters: [Char], at: Size) -> List<Char> {
  require at < characters.size

  claim result.first() == plain(characters[at]) and result.has(characters[at])

  typed = characters[at]
  var found: List<Char> = [plain(typed)]
  if found[0] != typed {
    for accent in unicode.nfd("{typed}").char_list()[1..] { add_accented(edit found, accent) }
  }

  for next in characters[at + 1..] {
    if not fold_character(next).is_empty() { break }
    add_accented(edit found, next)
  }

  found.push_unique(typed)
  found
}

// A character that folds to several stays as typed. So does ASCII, whose case no pattern minds, so
// that most passwords read just as they were typed.
fn plain(typed: Char) -> Char {
  if Int(typed) >= 128 and fold_character(typed) is [folded] { folded } else { typed }
}

fn add_accented(edit found: List<Char>, accent: Char) {
  claim (old found).is_prefix_of(found)

  for accented in found.filter_map(letter => unicode.compose_chars(letter, accent)) {
    found.push_unique(accented)
  }
}
