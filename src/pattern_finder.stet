// Finds every predictable stretch of a password. Choosing among them is left to scoring.
import time { Date }
import ./config { Costs }
import ./dates
import ./details
import ./dictionary { Dictionary }
import ./folding
import ./keyboard { Keyboard }
import ./look_alikes { LookAlikes }
import ./readings { Readings }
import ./repeats
import ./runs
import ./scoring { Match, Patterns, Piece, offers }

// The parts of a policy that decide what's a pattern, and what it costs.
pub data PatternFinder {
  words: read Dictionary,
  look_alikes: read LookAlikes,
  keyboard: read Keyboard,
  costs: Costs,
}

// The piece is a predictable stretch of these characters, at the policy's cost for it.
pub spec fn PatternFinder.is_pattern(
  self,
  piece: Piece,
  characters: [Char],
  user_details: [Text],
) -> Bool {
  opaque

  keys = @character_keys(characters)
  Readings { visible, visible_before } = Readings.new(characters)
  (piece.kind == :detail and @details_dictionary(user_details).prices(keys, piece))
    or (piece.kind == :word and @words.prices(keys, piece))
    or repeats.is_repeat(piece, keys, @costs.repeat)
    or @is_date_or_run(piece, readings.as_typed(characters), user_details)
    or (scoring.has_visible_ends(piece, visible_before)
      and @is_date_or_run(scoring.closed_up(piece, visible_before), visible, user_details))
}

spec fn PatternFinder.is_date_or_run(
  self,
  piece: Piece,
  read_as: [List<Char>],
  user_details: [Text],
) -> Bool {
  dates.is_date(piece, readings.plainest(read_as), details.dates_in(user_details), @costs)
    or runs.is_sequence(piece, read_as, @costs.sequence)
    or runs.is_keyboard_run(piece, read_as, @keyboard, @costs)
}

pub fn PatternFinder.find(self, characters: [Char], user_details: [Text]) -> Patterns {
  claim result.size() == characters.size
  claim every piece: Piece {
    result.has(piece) == @is_pattern(piece, characters, user_details)
  }

  keys = @character_keys(characters)
  typed = readings.as_typed(characters)
  own_dates = details.dates_in(user_details)

  // A tie goes to the pattern that's found first, and so decides which tip is given. That's why
  // repeats come between dates and runs.
  var among_all = List.filled(characters.size, List<Match>())
  @details_dictionary(user_details).find(keys, :detail, edit among_all)
  @words.find(keys, :word, edit among_all)
  @find_dates(typed, own_dates, edit among_all)
  repeats.find(keys, @costs.repeat, edit among_all)
  @find_runs(typed, edit among_all)

  // Keys already see through a disguise, so only dates and runs need a second look.
  Readings { visible, visible_before } = Readings.new(characters)
  var among_visible = List.filled(visible.size, List<Match>())
  if visible != typed {
    @find_dates(visible, own_dates, edit among_visible)
    @find_runs(visible, edit among_visible)
  }

  Patterns { among_all, among_visible, visible_before }
}

fn PatternFinder.find_dates(
  self,
  read_as: [List<Char>],
  own_dates: [Date],
  edit matches: [List<Match>],
) {
  dates.find(readings.plainest(read_as), own_dates, @costs, edit matches)
}

fn PatternFinder.find_runs(self, read_as: [List<Char>], edit matches: [List<Match>]) {
  runs.find_sequences(read_as, @costs.sequence, edit matches)
  runs.find_keyboard_runs(read_as, @keyboard, @costs, edit matches)
}

fn PatternFinder.character_keys(self, characters: [Char]) -> List<List<Char>> {
  claim result.size == characters.size
  claim every at in 0..characters.size {
    result[at] == @look_alikes.key(folding.fold_character(characters[at]))
  }

  characters.map(character => @look_alikes.key(folding.fold_character(character)))
}

fn PatternFinder.details_dictionary(self, user_details: [Text]) -> Dictionary {
  claim every key: [Char] {
    result.cost_of(key)
      == if any detail in user_details { @is_key_of_detail(detail, key) } {
        some(@costs.detail)
      } else {
        none
      }
  }

  var spellings = Dictionary.new()
  for at, detail in user_details {
    invariant every key: [Char] {
      spellings.cost_of(key)
        == if any i in 0..at { @is_key_of_detail(user_details[i], key) } {
          some(@costs.detail)
        } else {
          none
        }
    }

    keys = details.spellings(detail).map(spelling => @look_alikes.key(spelling))
    spellings.add_all(keys, @costs.detail)
  }

  spellings
}

spec fn PatternFinder.is_key_of_detail(self, detail: Str, key: [Char]) -> Bool {
  any spelling in details.spellings(detail) { @look_alikes.key(spelling) == key }
}
