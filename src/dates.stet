// Finds years, and dates that are written in digits.
part date_rules

import time { Date }
import ./config { Costs }
import ./scoring { Match, Piece, offer, offers }

const first_year = 1900
const last_year = 2099
const shortest_date = "1190".size
const longest_date = "1990-01-01".size

// A date that's one of `own_dates` is also one of the user's details, however it's written.
pub fn find(characters: [Char], own_dates: [Date], costs: Costs, edit matches: [List<Match>]) {
  require matches.size == characters.size

  claim every piece: Piece {
    offers(matches, piece)
      == (offers(old matches, piece) or is_date(piece, characters, own_dates, costs))
  }

  for start, first in characters {
    invariant every piece: Piece {
      offers(matches, piece)
        == (offers(old matches, piece)
          or (piece.start < start and is_date(piece, characters, own_dates, costs)))
    }

    if not first.is_digit() { continue }
    spec before = matches
    for end in start + shortest_date..min(start + longest_date, characters.size) + 1 {
      invariant every piece: Piece {
        offers(matches, piece)
          == (offers(before, piece)
            or (piece.start == start
              and piece.end < end
              and is_date(piece, characters, own_dates, costs)))
      }

      find_between(start, end, characters, own_dates, costs, edit matches)
    }
  }
}

fn find_between(
  start: Size,
  end: Size,
  characters: [Char],
  own_dates: [Date],
  costs: Costs,
  edit matches: [List<Match>],
) {
  require start < end <= characters.size and matches.size == characters.size

  claim every piece: Piece {
    offers(matches, piece)
      == (offers(old matches, piece)
        or (piece.start == start
          and piece.end == end
          and is_date(piece, characters, own_dates, costs)))
  }

  written = characters[start..end]
  if full_year(written) is not none {
    offer(edit matches, start, Match.whole(:date, written.size, costs.year))
  }

  dates = possible_dates(written)
  if dates.is_empty() { return }
  offer(edit matches, start, Match.whole(:date, written.size, costs.date))
  if dates.any(date => own_dates.has(date)) {
    offer(edit matches, start, Match.whole(:detail, written.size, costs.detail))
  }
}

// Every date that this could be, with the day, the month or the year first. It has either no
// separators or the same one twice.
pub fn possible_dates(written: [Char]) -> List<Date> {
  claim every date: Date { result.has(date) == spells(written, date) }

  if written.size > longest_date { return [] }
  if written.find_where(is_separator) is some(first) {
    second = written.find_last_where(character => character == written[first]) else first
    if second == first { return [] }
    return in_each_order(written[..first], written[first + 1..second], written[second + 1..])
  }

  possible_dates_without_separators(written)
}

fn possible_dates_without_separators(written: [Char]) -> List<Date> {
  claim every date: Date { result.has(date) == spells_without_separators(written, date) }

  var dates = List<Date>()
  for first in 1..written.size {
    invariant every date: Date {
      dates.has(date) == any cut in 1..first { spells_from(written, cut, written.size, date) }
    }

    spec before = dates
    for second in first + 1..written.size {
      invariant every date: Date {
        dates.has(date) == (before.has(date) or spells_from(written, first, second, date))
      }

      dates.append(in_each_order(written[..first], written[first..second], written[second..]))
    }
  }

  dates
}

fn is_separator(character: Char) -> Bool { character is '-' | '/' | '.' | '_' | ' ' }

fn in_each_order(a: [Char], b: [Char], c: [Char]) -> List<Date> {
  claim every date: Date { result.has(date) == are_fields_in_some_order(date, a, b, c) }

  dates_of(year: c, month: b, day: a)
    + dates_of(year: c, month: a, day: b)
    + dates_of(year: a, month: b, day: c)
}

// A year of two digits could be in either century.
fn dates_of(year: [Char], month: [Char], day: [Char]) -> List<Date> {
  claim every date: Date { result.has(date) == are_fields_of(date, year, month, day) }

  month_number = number(month, 1, 2) else return []
  day_number = number(day, 1, 2) else return []
  years: List<Int> = if number(year, 2, 2) is some(short) {
    [1900 + short, 2000 + short]
  } else {
    [full_year(year) else return []]
  }

  years.filter_map(each_year => Date.of(each_year, month_number, day_number))
}

fn full_year(written: [Char]) -> Int? {
  claim (result is not none) == is_year(written)
  claim if result is some(found) { found == value_of(written) }

  year = try number(written, 4, 4)
  if first_year <= year <= last_year { year } else { none }
}

fn number(digits: [Char], min_digits: Size, max_digits: Size) -> Int? {
  require 1 <= min_digits and max_digits <= 4

  claim (result is not none) == (min_digits <= digits.size <= max_digits and value_of(digits) >= 0)
  claim if result is some(found) { found == value_of(digits) }

  if digits.size < min_digits or digits.size > max_digits { return none }
  var value = 0
  for at, digit in digits {
    invariant are_digits(digits[..at]) and value == if at == 0 { 0 } else { value_of(digits[..at]) }

    value = value * 10 + try digit.to_digit(10)
  }

  value
}
