// Finds the cheapest way to cover a password with pieces. It sees only positions and costs, and
// never the characters.

// A cost is in bits: each one doubles the guesses that an attacker needs.
pub type Bits = Int where 0 <= it <= 65_535

pub type Kind = character | word | detail | date | repeat | keyboard_run | sequence

// A pattern that begins at some position. It can be cut to any length from `shortest` to `longest`,
// which keeps a long run to one match for each position.
pub data Match {
  kind: Kind,
  shortest: Size,
  longest: Size,
  cost: Bits,
  cost_per_character: Bits = 0,
}

// A pattern that can't be cut.
pub fn Match.whole(kind: Kind, length: Size, cost: Bits) -> Match {
  Match { kind, shortest: length, longest: length, cost }
}

// The characters from `start` up to, but not including, `end`.
pub data Piece { kind: Kind, start: Size, end: Size, cost: Int }

pub data Score { bits: Int, pieces: List<Piece> }

// The pieces follow one another from the first character to the last, and none is empty.
pub spec fn covers(pieces: [Piece], size: Int) -> Bool {
  (every piece in pieces { piece.start < piece.end <= size })
    and (every i in 1..pieces.size { pieces[i].start == pieces[i - 1].end })
    and if pieces.size == 0 {
      size == 0
    } else {
      pieces[0].start == 0 and pieces[pieces.size - 1].end == size
    }
}

pub spec fn is_cut_from(piece: Piece, found: Match) -> Bool {
  length = piece.end - piece.start
  piece.kind == found.kind
    and found.shortest <= length <= found.longest
    and piece.cost == found.cost + found.cost_per_character * length
}

// The piece can be cut from one of the matches.
pub spec fn offers(matches: [List<Match>], piece: Piece) -> Bool {
  piece.start < piece.end <= matches.size
    and any found in matches[piece.start] { is_cut_from(piece, found) }
}

pub fn offer(edit matches: [List<Match>], start: Size, found: Match) {
  require start < matches.size

  claim every at in 0..matches.size {
    matches[at].size == (old matches)[at].size + if at == start { 1 } else { 0 }
  }

  claim every piece: Piece {
    offers(matches, piece)
      == (offers(old matches, piece)
        or (piece.start == start
          and start < piece.end <= matches.size
          and is_cut_from(piece, found)))
  }

  matches[start].push(found)
}

// The piece is a lone character or comes from a match, and has the cost that goes with that.
pub spec fn is_allowed(piece: Piece, matches: [List<Match>], character_cost: Int) -> Bool {
  piece.start < piece.end <= matches.size
    and ((piece.kind == :character
        and piece.end == piece.start + 1
        and piece.cost == character_cost)
      or any found in matches[piece.start] { is_cut_from(piece, found) })
}

pub spec fn is_a_way(pieces: [Piece], matches: [List<Match>], character_cost: Int) -> Bool {
  covers(pieces, matches.size)
    and every piece in pieces { is_allowed(piece, matches, character_cost) }
}

// A pattern is only used, and so advised against, if it costs less than its characters would.
pub spec fn is_worth_using(piece: Piece, character_cost: Int) -> Bool {
  piece.kind == :character or piece.cost < (piece.end - piece.start) * character_cost
}

// `matches` has a list for each character, of the patterns that begin there.
pub fn cheapest(matches: [List<Match>], character_cost: Bits) -> Score {
  claim is_a_way(result.pieces, matches, character_cost)
  claim every at in 0..matches.size {
    result.pieces.count(piece => piece.start <= at < piece.end) == 1
  }

  claim result.bits == result.pieces.sum(piece => piece.cost)
  claim 0 <= result.bits <= matches.size * character_cost

  claim every piece in result.pieces { is_worth_using(piece, character_cost) }

  // No other way to cover the password costs less.
  claim every other: [Piece] {
    if is_a_way(other, matches, character_cost) { result.bits <= other.sum(piece => piece.cost) }
  }

  plan = plan_from_the_end(matches, character_cost)
  prove every other: [Piece] {
    if is_a_way(other, matches, character_cost) { plan.totals[0] <= other.sum(piece => piece.cost) }
  } by {
    plan_is_a_lower_bound(plan, matches, character_cost, other, matches.size)
  }

  var pieces = List<Piece>(), at = 0
  while at < matches.size {
    invariant 0 <= at <= matches.size and covers(pieces, at)
    invariant every piece in pieces { is_allowed(piece, matches, character_cost) }
    invariant every position in 0..matches.size {
      pieces.count(piece => piece.start <= position < piece.end)
        == if position < at { 1 } else { 0 }
    }

    invariant pieces.sum(piece => piece.cost) + plan.totals[at] == plan.totals[0]

    piece = plan.firsts[at]
    proof lone_characters_are_an_upper_bound(plan.totals, character_cost, at + 1, piece.end)
    pieces.push(piece)
    at = piece.end
  }

  Score { bits: plan.totals[0], pieces }
}

// For each position, the least that the rest of the password can cost, and the piece to start with.
data Plan { totals: List<Int>, firsts: List<Piece> }

// No cut of this match is a cheaper way on from `start` than `total`.
spec fn cannot_beat(found: Match, start: Int, totals: [Int], total: Int) -> Bool {
  every end in start + 1..totals.size {
    if found.shortest <= end - start <= found.longest {
      total <= found.cost + found.cost_per_character * (end - start) + totals[end]
    }
  }
}

// The plan is right at this position, provided that it's right at the later ones.
spec fn is_settled(
  start: Int,
  totals: [Int],
  first: Piece,
  matches: [List<Match>],
  character_cost: Int,
) -> Bool {
  0 <= start < matches.size
    and totals.size == matches.size + 1
    and first.start == start
    and is_allowed(first, matches, character_cost)
    and totals[start] == first.cost + totals[first.end]
    and totals[start] <= character_cost + totals[start + 1]
    and (first.kind == :character or totals[start] < character_cost + totals[start + 1])
    and every found in matches[start] { cannot_beat(found, start, totals, totals[start]) }
}

fn plan_from_the_end(matches: [List<Match>], character_cost: Bits) -> Plan {
  claim result.totals.size == matches.size + 1 and result.firsts.size == matches.size
  claim result.totals[matches.size] == 0
  claim 0 <= result.totals[0] <= matches.size * character_cost
  claim every at in 0..matches.size {
    is_settled(at, result.totals, result.firsts[at], matches, character_cost)
  }

  size = matches.size
  var totals = List.filled(size + 1, 0)
  var firsts = List.filled_by(size, start => lone_character(start, character_cost))
  for start in reverse 0..size {
    invariant every total in totals { total >= 0 }
    invariant totals[start] <= (size - start) * character_cost
    invariant every at in start..size {
      is_settled(at, totals, firsts[at], matches, character_cost)
    }

    piece = cheapest_first_piece(start, matches[start], totals, character_cost)
    totals[start] = piece.cost + totals[piece.end]
    firsts[start] = piece
  }

  Plan { totals, firsts }
}

fn lone_character(start: Size, cost: Bits) -> Piece {
  Piece { kind: :character, start, end: start + 1, cost }
}

// A tie goes to the lone character, so a pattern is only named if it lowers the score.
fn cheapest_first_piece(
  start: Size,
  matches: [Match],
  totals: [Int],
  character_cost: Bits,
) -> Piece {
  require start + 1 < totals.size

  claim result.start == start and start < result.end < totals.size and result.cost >= 0
  claim result == lone_character(start, character_cost)
    or any found in matches { is_cut_from(result, found) }
  claim result.cost + totals[result.end] <= character_cost + totals[start + 1]
  claim result.kind == :character
    or result.cost + totals[result.end] < character_cost + totals[start + 1]
  claim every found in matches {
    cannot_beat(found, start, totals, result.cost + totals[result.end])
  }

  var best = lone_character(start, character_cost)
  for found in matches {
    for end in start + max(found.shortest, 1)..min(start + found.longest + 1, totals.size) {
      cost = found.cost + found.cost_per_character * (end - start)
      if cost + totals[end] < best.cost + totals[best.end] {
        best = Piece { kind: found.kind, start, end, cost }
      }
    }
  }

  best
}

proof fn plan_is_a_lower_bound(
  plan: Plan,
  matches: [List<Match>],
  character_cost: Bits,
  pieces: [Piece],
  end: Int,
) {
  require plan.totals.size == matches.size + 1 and plan.firsts.size == matches.size
  require every at in 0..matches.size {
    is_settled(at, plan.totals, plan.firsts[at], matches, character_cost)
  }

  require 0 <= end <= matches.size and covers(pieces, end)
  require every piece in pieces { is_allowed(piece, matches, character_cost) }

  claim plan.totals[0] <= pieces.sum(piece => piece.cost) + plan.totals[end]

  if pieces.last() is some(last) {
    plan_is_a_lower_bound(plan, matches, character_cost, pieces[..pieces.size - 1], last.start)
  }
}

proof fn lone_characters_are_an_upper_bound(
  totals: [Int],
  character_cost: Bits,
  start: Int,
  end: Int,
) {
  require 0 <= start <= end < totals.size
  require every at in 0..totals.size - 1 { totals[at] <= character_cost + totals[at + 1] }

  claim totals[start] <= (end - start) * character_cost + totals[end]

  if start < end {
    lone_characters_are_an_upper_bound(totals, character_cost, start, end - 1)
  }
}
