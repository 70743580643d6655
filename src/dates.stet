// Finds years, and dates that are written in digits.
import time { Date }
import ./config { Costs }
import ./scoring { Match }

const first_year = 1900
const last_year = 2099
const shortest_date = "1190".size
const longest_date = "1990-01-01".size

// A date that's one of `own_dates` is also one of the user's details, however it's written.
pub fn find(characters: [Char], own_dates: [Date], costs: Costs, edit matches: [List<Match>]) {
  for start, first in characters {
    if not first.is_digit() { continue }
    for length in shortest_date..=min(longest_date, characters.size - start) {
      written = characters[start..start + length]
      if full_year(written) is not none {
        matches[start].push(Match.whole(:date, length, costs.year))
      }

      dates = readings(written)
      if not dates.is_empty() { matches[start].push(Match.whole(:date, length, costs.date)) }
      if dates.any(date => own_dates.has(date)) {
        matches[start].push(Match.whole(:detail, length, costs.detail))
      }
    }
  }
}

// Every date that this could be, with the day, the month or the year first. It has either no
// separators or the same one twice.
pub fn readings(written: [Char]) -> List<Date> {
  if written.size > longest_date { return [] }
  if written.find_where(is_separator) is some(first) {
    second = written.find_last_where(character => character == written[first]) else first
    if second == first { return [] }
    return in_each_order(written[..first], written[first + 1..second], written[second + 1..])
  }

  var dates = List<Date>()
  for first in 1..written.size {
    for second in first + 1..written.size {
      dates.append(in_each_order(written[..first], written[first..second], written[second..]))
    }
  }

  dates
}

fn is_separator(character: Char) -> Bool { character is '-' | '/' | '.' | '_' | ' ' }

fn in_each_order(a: [Char], b: [Char], c: [Char]) -> List<Date> {
  dates_of(year: c, month: b, day: a)
    + dates_of(year: c, month: a, day: b)
    + dates_of(year: a, month: b, day: c)
}

// A year of two digits could be in either century.
fn dates_of(year: [Char], month: [Char], day: [Char]) -> List<Date> {
  month_number = number(month, 1, 2) else return []
  day_number = number(day, 1, 2) else return []
  years: List<Int> = if number(year, 2, 2) is some(short) {
    [1900 + short, 2000 + short]
  } else {
    [full_year(year) else return []]
  }

  years.filter_map(each_year => Date.of(each_year, month_number, day_number))
}

fn full_year(written: [Char]) -> Int? {
  year = try number(written, 4, 4)
  if first_year <= year <= last_year { year } else { none }
}

fn number(digits: [Char], min_digits: Size, max_digits: Size) -> Int? {
  if digits.size < min_digits or digits.size > max_digits { return none }
  var value = 0
  for digit in digits { value = value * 10 + try digit.to_digit(10) }
  value
}
