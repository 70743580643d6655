// Finds the cheapest way to cover a password with pieces. It sees only positions and costs, and
// never the characters.

// A cost is in bits: each one doubles the guesses that an attacker needs.
pub type Bits = Int where 0 <= it <= 65_535

pub type Kind = character | word | detail | date | repeat | keyboard_run | sequence

// A pattern that begins at some position. It can be cut to any length from `shortest` to `longest`,
// which keeps a long run to one match for each position.
pub data Match {
  kind: Kind,
  shortest: Size,
  longest: Size,
  cost: Bits,
  cost_per_character: Bits = 0,
}

// A pattern that can't be cut.
pub fn Match.whole(kind: Kind, length: Size, cost: Bits) -> Match {
  Match { kind, shortest: length, longest: length, cost }
}

// The characters from `start` up to, but not including, `end`.
pub data Piece { kind: Kind, start: Size, end: Size, cost: Int }

pub data Score { bits: Int, pieces: List<Piece> }

// The pieces follow one another from the first character to the last, and none is empty.
pub spec fn covers(pieces: [Piece], size: Int) -> Bool {
  (every piece in pieces { piece.start < piece.end <= size })
    and (every i in 1..pieces.size { pieces[i].start == pieces[i - 1].end })
    and if pieces.size == 0 {
      size == 0
    } else {
      pieces[0].start == 0 and pieces[pieces.size - 1].end == size
    }
}

pub spec fn is_cut_from(piece: Piece, found: Match) -> Bool {
  length = piece.end - piece.start
  piece.kind == found.kind
    and found.shortest <= length <= found.longest
    and piece.cost == found.cost + found.cost_per_character * length
}

// The piece can be cut from one of the matches.
pub spec fn offers(matches: [List<Match>], piece: Piece) -> Bool {
  piece.start < piece.end <= matches.size
    and any found in matches[piece.start] { is_cut_from(piece, found) }
}

pub fn offer(edit matches: [List<Match>], start: Size, found: Match) {
  require start < matches.size

  claim every at in 0..matches.size {
    matches[at].size == (old matches)[at].size + if at == start { 1 } else { 0 }
  }

  claim every piece: Piece {
    offers(matches, piece)
      == (offers(old matches, piece)
        or (piece.start == start
          and start < piece.end <= matches.size
          and is_cut_from(piece, found)))
  }

  matches[start].push(found)
}

// All the patterns in a password.
pub data Patterns {
  // For each character, the patterns that begin there: words, details and repeats in any disguise,
  // and the dates, sequences and runs that are there as typed.
  among_all: List<List<Match>>,
  // For each character that isn't ignored, the dates, sequences and runs that begin there once a
  // disguise is seen through. Ignored characters add nothing to these matches' lengths or costs.
  among_visible: List<List<Match>>,
  // For each position, and for the end, how many characters before it aren't ignored.
  visible_before: List<Size>,
}
  where visible_before.size == among_all.size + 1,
    visible_before.is_sorted(),
    visible_before.last() == among_visible.size

// The number of characters.
pub fn Patterns.size(self) -> Size { @among_all.size }

pub spec fn has_visible_ends(piece: Piece, visible_before: [Size]) -> Bool {
  piece.start < piece.end < visible_before.size
    and visible_before[piece.start] < visible_before[piece.start + 1]
    and visible_before[piece.end - 1] < visible_before[piece.end]
}

// Where the piece would be if the password had no ignored characters.
pub spec fn closed_up(piece: Piece, visible_before: [Size]) -> Piece {
  require piece.start < piece.end < visible_before.size

  Piece { ..piece, start: visible_before[piece.start], end: visible_before[piece.end] }
}

spec fn Patterns.has_among_visible(self, piece: Piece) -> Bool {
  has_visible_ends(piece, @visible_before)
    and offers(@among_visible, closed_up(piece, @visible_before))
}

pub spec fn Patterns.has(self, piece: Piece) -> Bool {
  offers(@among_all, piece) or @has_among_visible(piece)
}

// The piece is a lone character or comes from a match, and has the cost that goes with that.
pub spec fn is_allowed(piece: Piece, patterns: Patterns, character_cost: Int) -> Bool {
  piece.start < piece.end <= patterns.size()
    and ((piece.kind == :character
        and piece.end == piece.start + 1
        and piece.cost == character_cost)
      or patterns.has(piece))
}

pub spec fn is_a_way(pieces: [Piece], patterns: Patterns, character_cost: Int) -> Bool {
  covers(pieces, patterns.size())
    and every piece in pieces { is_allowed(piece, patterns, character_cost) }
}

// A pattern is only used, and so advised against, if it costs less than its characters would.
pub spec fn is_worth_using(piece: Piece, character_cost: Int) -> Bool {
  piece.kind == :character or piece.cost < (piece.end - piece.start) * character_cost
}

pub fn cheapest(patterns: Patterns, character_cost: Bits) -> Score {
  claim is_a_way(result.pieces, patterns, character_cost)
  claim every at in 0..patterns.size() {
    result.pieces.count(piece => piece.start <= at < piece.end) == 1
  }

  claim result.bits == result.pieces.sum(piece => piece.cost)
  claim 0 <= result.bits <= patterns.size() * character_cost

  claim every piece in result.pieces { is_worth_using(piece, character_cost) }

  // No other way to cover the password costs less.
  claim every other: [Piece] {
    if is_a_way(other, patterns, character_cost) { result.bits <= other.sum(piece => piece.cost) }
  }

  plan = plan_from_the_end(patterns, character_cost)
  prove every other: [Piece] {
    if is_a_way(other, patterns, character_cost) {
      plan.totals[0] <= other.sum(piece => piece.cost)
    }
  } by {
    plan_is_a_lower_bound(plan, patterns, character_cost, other, patterns.size())
  }

  var pieces = List<Piece>(), at = 0
  while at < patterns.size() {
    invariant 0 <= at <= patterns.size() and covers(pieces, at)
    invariant every position in 0..patterns.size() {
      pieces.count(piece => piece.start <= position < piece.end)
        == if position < at { 1 } else { 0 }
    }

    invariant pieces.sum(piece => piece.cost) + plan.totals[at] == plan.totals[0]

    piece = plan.firsts[at]
    proof lone_characters_are_an_upper_bound(plan.totals, character_cost, at + 1, piece.end)
    pieces.push(piece)
    at = piece.end
  }

  Score { bits: plan.totals[0], pieces }
}

// For each position, the least that the rest of the password can cost, and the piece to start with.
data Plan { totals: List<Int>, firsts: List<Piece> }

// No cut of this match is a cheaper way on from `start` than `total`.
spec fn cannot_beat(found: Match, start: Int, totals: [Int], total: Int) -> Bool {
  every end in start + 1..totals.size {
    if found.shortest <= end - start <= found.longest {
      total <= found.cost + found.cost_per_character * (end - start) + totals[end]
    }
  }
}

// The plan is right at this position, provided that it's right at the later ones.
spec fn is_settled(
  start: Int,
  totals: [Int],
  first: Piece,
  patterns: Patterns,
  character_cost: Int,
) -> Bool {
  0 <= start < patterns.size()
    and totals.size == patterns.size() + 1
    and first.start == start
    and is_allowed(first, patterns, character_cost)
    and totals[start] == first.cost + totals[first.end]
    and totals[start] <= character_cost + totals[start + 1]
    and (first.kind == :character or totals[start] < character_cost + totals[start + 1])
    and every piece: Piece {
      if piece.start == start and patterns.has(piece) {
        totals[start] <= piece.cost + totals[piece.end]
      }
    }
}

fn plan_from_the_end(patterns: Patterns, character_cost: Bits) -> Plan {
  claim result.totals.size == patterns.size() + 1 and result.firsts.size == patterns.size()
  claim result.totals[patterns.size()] == 0
  claim 0 <= result.totals[0] <= patterns.size() * character_cost
  claim every at in 0..patterns.size() {
    is_settled(at, result.totals, result.firsts[at], patterns, character_cost)
  }

  size = patterns.size()
  var totals = List.filled(size + 1, 0)
  var firsts = List.filled_by(size, start => lone_character(start, character_cost))
  for start in reverse 0..size {
    invariant every total in totals { total >= 0 }
    invariant totals[start] <= (size - start) * character_cost
    invariant every at in start..size {
      is_settled(at, totals, firsts[at], patterns, character_cost)
    }

    rival = cheapest_first_piece(start, patterns.among_all[start], totals, character_cost)
    piece = cheapest_among_visible(rival, patterns, totals)
    totals[start] = piece.cost + totals[piece.end]
    firsts[start] = piece
  }

  Plan { totals, firsts }
}

fn lone_character(start: Size, cost: Bits) -> Piece {
  Piece { kind: :character, start, end: start + 1, cost }
}

// A tie goes to the lone character, so a pattern is only named if it lowers the score.
fn cheapest_first_piece(
  start: Size,
  matches: [Match],
  totals: [Int],
  character_cost: Bits,
) -> Piece {
  require start + 1 < totals.size

  claim result.start == start and start < result.end < totals.size and result.cost >= 0
  claim result == lone_character(start, character_cost)
    or any found in matches { is_cut_from(result, found) }
  claim result.cost + totals[result.end] <= character_cost + totals[start + 1]
  claim result.kind == :character
    or result.cost + totals[result.end] < character_cost + totals[start + 1]
  claim every found in matches {
    cannot_beat(found, start, totals, result.cost + totals[result.end])
  }

  var best = lone_character(start, character_cost)
  for found in matches {
    for end in start + max(found.shortest, 1)..min(start + found.longest + 1, totals.size) {
      cost = found.cost + found.cost_per_character * (end - start)
      if cost + totals[end] < best.cost + totals[best.end] {
        best = Piece { kind: found.kind, start, end, cost }
      }
    }
  }

  best
}

// No cut of this match in `among_visible` that ends before `reach` is a cheaper way on than
// `total`.
spec fn cannot_beat_among_visible(
  found: Match,
  start: Int,
  reach: Int,
  visible_before: [Size],
  totals: [Int],
  total: Int,
) -> Bool {
  require 0 <= start and reach <= totals.size and totals.size == visible_before.size

  every end in start + 1..reach {
    length = visible_before[end] - visible_before[start]
    if found.shortest <= length <= found.longest and visible_before[end - 1] < visible_before[end] {
      total <= found.cost + found.cost_per_character * length + totals[end]
    }
  }
}

// The cheapest way on from where `rival` starts. That's `rival`, unless a match in `among_visible`
// beats it.
fn cheapest_among_visible(rival: Piece, patterns: Patterns, totals: [Int]) -> Piece {
  require rival.start < rival.end < totals.size and totals.size == patterns.size() + 1

  claim result.start == rival.start
  claim result == rival
    or (patterns.has_among_visible(result)
      and result.cost >= 0
      and result.cost + totals[result.end] < rival.cost + totals[rival.end])
  claim every piece: Piece {
    if piece.start == rival.start and patterns.has_among_visible(piece) {
      result.cost + totals[result.end] <= piece.cost + totals[piece.end]
    }
  }

  start = rival.start
  before = patterns.visible_before
  if before[start] == before[start + 1] { return rival }
  var best = rival
  matches = patterns.among_visible[before[start]]
  for at, found in matches {
    invariant every i in 0..at {
      cannot_beat_among_visible(
        matches[i],
        start,
        totals.size,
        before,
        totals,
        best.cost + totals[best.end],
      )
    }

    spec total_so_far = best.cost + totals[best.end]
    for end in start + 1..totals.size {
      invariant best.cost + totals[best.end] <= total_so_far
      invariant cannot_beat_among_visible(
        found,
        start,
        end,
        before,
        totals,
        best.cost + totals[best.end],
      )

      length = before[end] - before[start]
      if length > found.longest { break }
      if length < found.shortest or before[end - 1] == before[end] { continue }
      cost = found.cost + found.cost_per_character * length
      if cost + totals[end] < best.cost + totals[best.end] {
        best = Piece { kind: found.kind, start, end, cost }
      }
    }
  }

  best
}

proof fn plan_is_a_lower_bound(
  plan: Plan,
  patterns: Patterns,
  character_cost: Bits,
  pieces: [Piece],
  end: Int,
) {
  require plan.totals.size == patterns.size() + 1 and plan.firsts.size == patterns.size()
  require every at in 0..patterns.size() {
    is_settled(at, plan.totals, plan.firsts[at], patterns, character_cost)
  }

  require 0 <= end <= patterns.size() and covers(pieces, end)
  require every piece in pieces { is_allowed(piece, patterns, character_cost) }

  claim plan.totals[0] <= pieces.sum(piece => piece.cost) + plan.totals[end]

  if pieces.last() is some(last) {
    plan_is_a_lower_bound(plan, patterns, character_cost, pieces[..pieces.size - 1], last.start)
  }
}

proof fn lone_characters_are_an_upper_bound(
  totals: [Int],
  character_cost: Bits,
  start: Int,
  end: Int,
) {
  require 0 <= start <= end < totals.size
  require every at in 0..totals.size - 1 { totals[at] <= character_cost + totals[at + 1] }

  claim totals[start] <= (end - start) * character_cost + totals[end]

  if start < end {
    lone_characters_are_an_upper_bound(totals, character_cost, start, end - 1)
  }
}
