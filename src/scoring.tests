fn word(length: Size, cost: Bits) -> Match { Match.whole(:word, length, cost) }

fn cheapest_of(take among_all: List<List<Match>>, character_cost: Bits) -> Score {
  among_visible = List.filled(among_all.size, List<Match>())
  visible_before = List<Size>.filled_by(among_all.size + 1, at => at)
  cheapest(Patterns { among_all, among_visible, visible_before }, character_cost)
}

expect cheapest_of([], 3) == Score { bits: 0, pieces: [] }

test "two short words beat a longer one that's found first" {
  score = cheapest_of([[word(3, 4), word(2, 2)], [], [word(2, 2)], []], 3)
  expect score.bits == 4
  expect score.pieces.map(piece => (piece.start, piece.end)) == [(0, 2), (2, 4)]
}

test "a run is cut short to make room for a word" {
  run = Match { kind: :keyboard_run, shortest: 3, longest: 4, cost: 1, cost_per_character: 1 }
  expect cheapest_of([[run], [], [], [word(3, 1)], [], []], 3).pieces == [
    Piece { kind: :keyboard_run, start: 0, end: 3, cost: 4 },
    Piece { kind: :word, start: 3, end: 6, cost: 1 },
  ]
}

test "a pattern that saves nothing isn't used" {
  expect cheapest_of([[word(2, 6)], []], 3).pieces.all(piece => piece.kind == :character)
}

test "a match that's empty or runs past the end isn't used" {
  expect cheapest_of([[word(0, 0), word(3, 0)], []], 3).bits == 6
}
