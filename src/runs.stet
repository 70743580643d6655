// Finds runs, in which each character follows from the one before it. `readings` has what each
// character can be read as, and a run takes one reading of each.
import unicode
import ./config { Costs }
import ./folding { without_case }
import ./keyboard { Keyboard }
import ./scoring { Bits, Kind, Match, Piece, offer, offers }

const shortest_run = 3

// How each character of a run follows from the one before it.
type Step = up | down | across(read Keyboard)

fn Step.links(self, a: Char, b: Char) -> Bool {
  match self {
    :up => comes_next(a, b)
    :down => comes_next(b, a)
    :across(keyboard) => keyboard.are_neighbors(a, b)
  }
}

fn comes_next(a: Char, b: Char) -> Bool {
  Int(without_case(b)) == Int(without_case(a)) + 1
    and ((unicode.is_letter(a) and unicode.is_letter(b))
      or (unicode.is_digit(a) and unicode.is_digit(b)))
}

// If the character at `at` is read as `first`, the run can go on from there to `end`.
spec fn goes_on(readings: [List<Char>], step: Step, at: Int, first: Char, end: Int) -> Bool {
  decreases end - at

  0 <= at < end <= readings.size
    and (at + 1 == end or any second in readings[at + 1] {
      step.links(first, second) and goes_on(readings, step, at + 1, second, end)
    })
}

spec fn is_unbroken(readings: [List<Char>], step: Step, start: Int, end: Int) -> Bool {
  0 <= start < end <= readings.size
    and any first in readings[start] { goes_on(readings, step, start, first, end) }
}

pub spec fn is_keyboard_run(
  piece: Piece,
  readings: [List<Char>],
  keyboard: Keyboard,
  costs: Costs,
) -> Bool {
  piece.kind == :keyboard_run
    and piece.cost == costs.keyboard_run + costs.keyboard_key * (piece.end - piece.start)
    and piece.start + 3 <= piece.end
    and is_unbroken(readings, :across(keyboard), piece.start, piece.end)
}

pub spec fn is_sequence(piece: Piece, readings: [List<Char>], cost: Bits) -> Bool {
  piece.kind == :sequence
    and piece.cost == cost
    and piece.start + 3 <= piece.end
    and (is_unbroken(readings, :up, piece.start, piece.end)
      or is_unbroken(readings, :down, piece.start, piece.end))
}

// Walks from key to key, such as "qwerty" and "1q2w3e".
pub fn find_keyboard_runs(
  readings: [List<Char>],
  keyboard: Keyboard,
  costs: Costs,
  edit matches: [List<Match>],
) {
  require matches.size == readings.size

  claim every piece: Piece {
    offers(matches, piece)
      == (offers(old matches, piece) or is_keyboard_run(piece, readings, keyboard, costs))
  }

  add_runs(
    readings,
    :across(keyboard),
    :keyboard_run,
    costs.keyboard_run,
    costs.keyboard_key,
    edit matches,
  )
}

// Letters or digits in order, such as "abcd" and "9876".
pub fn find_sequences(readings: [List<Char>], cost: Bits, edit matches: [List<Match>]) {
  require matches.size == readings.size

  claim every piece: Piece {
    offers(matches, piece) == (offers(old matches, piece) or is_sequence(piece, readings, cost))
  }

  add_runs(readings, :up, :sequence, cost, 0, edit matches)
  add_runs(readings, :down, :sequence, cost, 0, edit matches)
}

spec fn is_longest_from(
  readings: [List<Char>],
  step: Step,
  start: Int,
  first: Char,
  length: Int,
) -> Bool {
  every end in start + 1..readings.size + 1 {
    goes_on(readings, step, start, first, end) == (end <= start + length)
  }
}

spec fn are_longest_from(readings: [List<Char>], step: Step, start: Int, lengths: [Size]) -> Bool {
  0 <= start < readings.size
    and lengths.size == readings[start].size
    and every i in 0..lengths.size {
      is_longest_from(readings, step, start, readings[start][i], lengths[i])
    }
}

spec fn is_longest_run(readings: [List<Char>], step: Step, start: Int, length: Int) -> Bool {
  every end in start + 1..readings.size + 1 {
    is_unbroken(readings, step, start, end) == (end <= start + length)
  }
}

// For each character, the length of the longest run that begins there.
fn run_lengths(readings: [List<Char>], step: Step) -> List<Size> {
  claim result.size == readings.size
  claim every start in 0..readings.size { is_longest_run(readings, step, start, result[start]) }

  var lengths = List<Size>.filled(readings.size, 0), onward = List<Size>()
  for start in reverse 0..readings.size {
    invariant start == readings.size or are_longest_from(readings, step, start, onward)
    invariant every at in start..readings.size { is_longest_run(readings, step, at, lengths[at]) }

    onward = readings[start].map(first => longest_from(readings, step, start, first, onward))
    lengths[start] = onward.max() else panic("every character has a reading")
  }

  lengths
}

// The length of the longest run from one reading. `onward` has those of the next character's.
fn longest_from(
  readings: [List<Char>],
  step: Step,
  start: Size,
  first: Char,
  onward: [Size],
) -> Size {
  require start < readings.size
  proved require start + 1 == readings.size or are_longest_from(readings, step, start + 1, onward)

  claim is_longest_from(readings, step, start, first, result)

  if start + 1 == readings.size { return 1 }
  var rest: Size = 0
  for at, second in readings[start + 1] {
    invariant every i in 0..at {
      if step.links(first, readings[start + 1][i]) { onward[i] <= rest }
    }

    invariant rest == 0 or any i in 0..at {
      step.links(first, readings[start + 1][i]) and onward[i] == rest
    }

    if step.links(first, second) { rest = max(rest, onward[at]) }
  }

  1 + rest
}

spec fn is_run(
  piece: Piece,
  readings: [List<Char>],
  step: Step,
  kind: Kind,
  cost: Bits,
  cost_per_character: Bits,
) -> Bool {
  piece.kind == kind
    and piece.cost == cost + cost_per_character * (piece.end - piece.start)
    and piece.end - piece.start >= shortest_run
    and is_unbroken(readings, step, piece.start, piece.end)
}

fn add_runs(
  readings: [List<Char>],
  step: Step,
  kind: Kind,
  cost: Bits,
  cost_per_character: Bits,
  edit matches: [List<Match>],
) {
  require matches.size == readings.size

  claim every piece: Piece {
    offers(matches, piece)
      == (offers(old matches, piece)
        or is_run(piece, readings, step, kind, cost, cost_per_character))
  }

  for start, longest in run_lengths(readings, step) {
    invariant every piece: Piece {
      offers(matches, piece)
        == (offers(old matches, piece)
          or (piece.start < start
            and is_run(piece, readings, step, kind, cost, cost_per_character)))
    }

    if longest < shortest_run { continue }
    offer(edit matches, start, Match {
      kind,
      shortest: shortest_run,
      longest,
      cost,
      cost_per_character,
    })
  }
}
