// Finds runs, in which each character follows from the one before it.
import unicode
import ./config { Costs }
import ./keyboard { Keyboard }
import ./scoring { Bits, Kind, Match }

const shortest_run = 3

// Walks from key to key, such as "qwerty" and "1q2w3e".
pub fn find_keyboard_runs(
  characters: [Char],
  keyboard: Keyboard,
  costs: Costs,
  edit matches: [List<Match>],
) {
  lengths = run_lengths(characters, (a, b) => keyboard.are_neighbors(a, b))
  add_runs(lengths, :keyboard_run, costs.keyboard_run, costs.keyboard_key, edit matches)
}

// Letters or digits in order, such as "abcd" and "9876".
pub fn find_sequences(characters: [Char], cost: Bits, edit matches: [List<Match>]) {
  add_runs(run_lengths(characters, (a, b) => comes_next(a, b)), :sequence, cost, 0, edit matches)
  add_runs(run_lengths(characters, (a, b) => comes_next(b, a)), :sequence, cost, 0, edit matches)
}

fn comes_next(a: Char, b: Char) -> Bool {
  Int(unicode.fold_char(b)) == Int(unicode.fold_char(a)) + 1
    and ((unicode.is_letter(a) and unicode.is_letter(b))
      or (unicode.is_digit(a) and unicode.is_digit(b)))
}

// For each character, the length of the longest run that begins there.
fn run_lengths(characters: [Char], continues: fn(Char, Char) -> Bool) -> List<Size> {
  var lengths = List<Size>.filled(characters.size, 1)
  for at in reverse 1..characters.size {
    if continues(characters[at - 1], characters[at]) { lengths[at - 1] = lengths[at] + 1 }
  }

  lengths
}

fn add_runs(
  lengths: [Size],
  kind: Kind,
  cost: Bits,
  cost_per_character: Bits,
  edit matches: [List<Match>],
) {
  for start, longest in lengths {
    if longest < shortest_run { continue }
    matches[start].push(Match { kind, shortest: shortest_run, longest, cost, cost_per_character })
  }
}
