// Finds runs, in which each character follows from the one before it.
import unicode
import ./config { Costs }
import ./folding { without_case }
import ./keyboard { Keyboard }
import ./scoring { Bits, Kind, Match, Piece, offer, offers }

const shortest_run = 3

pub spec fn is_keyboard_run(
  piece: Piece,
  characters: [Char],
  keyboard: Keyboard,
  costs: Costs,
) -> Bool {
  piece.kind == :keyboard_run
    and piece.cost == costs.keyboard_run + costs.keyboard_key * (piece.end - piece.start)
    and piece.start + 3 <= piece.end <= characters.size
    and every at in piece.start + 1..piece.end {
      keyboard.are_neighbors(characters[at - 1], characters[at])
    }
}

pub spec fn is_sequence(piece: Piece, characters: [Char], cost: Bits) -> Bool {
  piece.kind == :sequence
    and piece.cost == cost
    and piece.start + 3 <= piece.end <= characters.size
    and ((every at in piece.start + 1..piece.end { comes_next(characters[at - 1], characters[at]) })
      or every at in piece.start + 1..piece.end { comes_next(characters[at], characters[at - 1]) })
}

// Walks from key to key, such as "qwerty" and "1q2w3e".
pub fn find_keyboard_runs(
  characters: [Char],
  keyboard: Keyboard,
  costs: Costs,
  edit matches: [List<Match>],
) {
  require matches.size == characters.size

  claim every piece: Piece {
    offers(matches, piece)
      == (offers(old matches, piece) or is_keyboard_run(piece, characters, keyboard, costs))
  }

  follows = List.filled_by(
    characters.size,
    at => at > 0 and keyboard.are_neighbors(characters[at - 1], characters[at]),
  )
  add_runs(follows, :keyboard_run, costs.keyboard_run, costs.keyboard_key, edit matches)
}

// Letters or digits in order, such as "abcd" and "9876".
pub fn find_sequences(characters: [Char], cost: Bits, edit matches: [List<Match>]) {
  require matches.size == characters.size

  claim every piece: Piece {
    offers(matches, piece) == (offers(old matches, piece) or is_sequence(piece, characters, cost))
  }

  rises =
    List.filled_by(characters.size, at => at > 0 and comes_next(characters[at - 1], characters[at]))
  falls =
    List.filled_by(characters.size, at => at > 0 and comes_next(characters[at], characters[at - 1]))
  add_runs(rises, :sequence, cost, 0, edit matches)
  add_runs(falls, :sequence, cost, 0, edit matches)
}

fn comes_next(a: Char, b: Char) -> Bool {
  Int(without_case(b)) == Int(without_case(a)) + 1
    and ((unicode.is_letter(a) and unicode.is_letter(b))
      or (unicode.is_digit(a) and unicode.is_digit(b)))
}

// `follows` says of each character whether it follows from the one before it.
spec fn is_unbroken(follows: [Bool], start: Int, end: Int) -> Bool {
  0 <= start < end <= follows.size and every at in start + 1..end { follows[at] }
}

spec fn is_longest_run(follows: [Bool], start: Int, length: Int) -> Bool {
  is_unbroken(follows, start, start + length)
    and (start + length == follows.size or not follows[start + length])
}

// For each character, the length of the longest run that begins there.
fn run_lengths(follows: [Bool]) -> List<Size> {
  claim result.size == follows.size
  claim every start in 0..follows.size { is_longest_run(follows, start, result[start]) }

  var lengths = List<Size>.filled(follows.size, 1)
  for start in reverse 0..follows.size {
    if start + 1 < follows.size and follows[start + 1] { lengths[start] = lengths[start + 1] + 1 }
  }

  lengths
}

spec fn is_run(
  piece: Piece,
  follows: [Bool],
  kind: Kind,
  cost: Bits,
  cost_per_character: Bits,
) -> Bool {
  piece.kind == kind
    and piece.cost == cost + cost_per_character * (piece.end - piece.start)
    and piece.end - piece.start >= shortest_run
    and is_unbroken(follows, piece.start, piece.end)
}

fn add_runs(
  follows: [Bool],
  kind: Kind,
  cost: Bits,
  cost_per_character: Bits,
  edit matches: [List<Match>],
) {
  require matches.size == follows.size

  claim every piece: Piece {
    offers(matches, piece)
      == (offers(old matches, piece) or is_run(piece, follows, kind, cost, cost_per_character))
  }

  for start, longest in run_lengths(follows) {
    invariant every piece: Piece {
      offers(matches, piece)
        == (offers(old matches, piece)
          or (piece.start < start and is_run(piece, follows, kind, cost, cost_per_character)))
    }

    if longest < shortest_run { continue }
    offer(edit matches, start, Match {
      kind,
      shortest: shortest_run,
      longest,
      cost,
      cost_per_character,
    })
  }
}
