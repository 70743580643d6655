// What counts as a date, written from NOTES.md and sharing nothing with the code that finds one.
part of dates

// The value of up to four digits, or -1 for anything else.
spec fn value_of(digits: [Char]) -> Int {
  if any digit in digits { digit is not '0'..='9' } { return -1 }
  match digits {
    [a] => digit_value(a)
    [a, b] => 10 * digit_value(a) + digit_value(b)
    [a, b, c] => 100 * digit_value(a) + 10 * digit_value(b) + digit_value(c)
    [a, b, c, d] =>
      1000 * digit_value(a) + 100 * digit_value(b) + 10 * digit_value(c) + digit_value(d)
    else => -1
  }
}

spec fn digit_value(digit: Char) -> Int { Int(digit) - 48 }

spec fn is_year(written: [Char]) -> Bool { written.size == 4 and 1900 <= value_of(written) <= 2099 }

spec fn are_fields_of(date: Date, year: [Char], month: [Char], day: [Char]) -> Bool {
  opaque

  1900 <= date.year <= 2099
    and ((year.size == 4 and value_of(year) == date.year)
      or (year.size == 2 and value_of(year) == date.year % 100))
    and 1 <= month.size <= 2
    and value_of(month) == date.month
    and 1 <= day.size <= 2
    and value_of(day) == date.day
}

spec fn are_fields_in_some_order(date: Date, a: [Char], b: [Char], c: [Char]) -> Bool {
  opaque

  claim if result {
    a.size > 0 and b.size > 0 and c.size > 0 and 4 <= a.size + b.size + c.size <= 8
  }

  claim if result { are_digits(a) and are_digits(b) and are_digits(c) }

  are_fields_of(date, c, b, a) or are_fields_of(date, c, a, b) or are_fields_of(date, a, b, c)
}

spec fn are_digits(written: [Char]) -> Bool {
  every character in written { character is '0'..='9' }
}

spec fn spells_without_separators(written: [Char], date: Date) -> Bool {
  any first in 1..written.size { spells_from(written, first, written.size, date) }
}

// The first field ends at `first`, and the second somewhere before `reach`.
spec fn spells_from(written: [Char], first: Int, reach: Int, date: Date) -> Bool {
  0 <= first and reach <= written.size and any second in first + 1..reach {
    are_fields_in_some_order(date, written[..first], written[first..second], written[second..])
  }
}

spec fn spells_around(written: [Char], first: Int, second: Int, date: Date) -> Bool {
  0 <= first < second < written.size
    and written[first] is '-' | '/' | '.' | '_' | ' '
    and written[second] == written[first]
    and are_fields_in_some_order(
      date,
      written[..first],
      written[first + 1..second],
      written[second + 1..],
    )
}

pub spec fn spells(written: [Char], date: Date) -> Bool {
  opaque

  claim if result { 4 <= written.size <= 10 and written[0] is '0'..='9' }

  spells_without_separators(written, date) or any first in 0..written.size {
    any second in 0..written.size { spells_around(written, first, second, date) }
  }
}

spec fn is_priced(piece: Piece, written: [Char], own_dates: [Date], costs: Costs) -> Bool {
  (piece.kind == :date and piece.cost == costs.year and is_year(written))
    or (piece.kind == :date
      and piece.cost == costs.date
      and any date: Date { spells(written, date) })
    or (piece.kind == :detail
      and piece.cost == costs.detail
      and any date in own_dates { spells(written, date) })
}

// The piece is a year, a date or one of the user's dates, and has the cost that goes with that.
pub spec fn is_date(piece: Piece, characters: [Char], own_dates: [Date], costs: Costs) -> Bool {
  opaque

  claim if result {
    piece.start + 4 <= piece.end <= min(piece.start + 10, characters.size)
      and characters[piece.start] is '0'..='9'
  }

  piece.start < piece.end <= characters.size
    and is_priced(piece, characters[piece.start..piece.end], own_dates, costs)
}
