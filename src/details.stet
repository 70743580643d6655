// Works out what an attacker would try, given the user's own details, such as a name, an e-mail
// address or a date of birth.
import time { Date }
import unicode
import ./dates
import ./folding

// A shorter part, such as an initial, would be found in too many passwords by chance.
const shortest_part = 3

// Each folded spelling that the detail stands for.
pub fn spellings(detail: Str) -> List<List<Char>> {
  with_user_name(detail).flat_map(whole => spellings_of(whole))
}

// The detail as it is, the same without its separators, and each of its parts.
fn spellings_of(whole: [Char]) -> List<List<Char>> {
  parts = whole.split_where(is_separator).map(part => copy part)
  var found = parts.flat_map(part => with_its_runs(part)).filter(part => part.size >= shortest_part)
  found.push(parts.flat_map(part => part))
  found.push(whole)
  found.retain(spelling => not spelling.is_empty())
  found
}

pub fn dates_in(details: [Text]) -> List<Date> {
  details.flat_map(detail => with_user_name(detail)).flat_map(whole => dates.possible_dates(whole))
}

// What comes before the first @, of any width, is a detail of its own. Both are folded.
fn with_user_name(detail: Str) -> List<List<Char>> {
  (name, rest) = unicode.split_prefix_where(detail, each => folding.fold_character(each) != ['@'])
  if rest.is_empty() or folding.fold(name).size < shortest_part { return [folded(detail)] }
  [folded(detail), folded(name)]
}

fn folded(detail: Str) -> List<Char> {
  trimmed =
    unicode.trim_where(detail, each => each.is_space() or unicode.is_default_ignorable(each))
  folding.fold_as_scored(trimmed)
}

// A part such as "ann1990" also stands for its letters alone, and its digits alone.
fn with_its_runs(part: [Char]) -> List<List<Char>> {
  var runs = part.chunks_by(unicode.is_digit).map(run => copy run)
  if runs.size > 1 { runs.push(copy part) }
  runs
}

fn is_separator(character: Char) -> Bool {
  character.is_space() or unicode.is_punctuation_or_symbol(character)
}
