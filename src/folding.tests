import unicode

expect characters("cafe\u{301}") == characters("caf\u{e9}")
expect characters("cafe\u{301}").size == 4

expect fold("PassWord 1!") == "password 1!".char_list()
expect fold("Straße") == fold("STRASSE")
expect fold("İSTANBUL") == fold("istanbul")
expect fold("IŞIK") == fold("ışık")
expect fold("ΟΔΥΣΣΕΥΣ") == fold("Οδυσσευς")
expect fold("Ｐáss\u{200b}") == "pass".char_list()
expect fold("कि") != fold("का")

test "of Hebrew, Arabic and their neighbors, only those two's marks and the tatweel are ignored" {
  for code in 0x370..0x1000 {
    character = Char.of(u32(code)) else continue
    if unicode.is_default_ignorable(character) { continue }
    is_optional = 0x590 <= code <= 0x6ff and unicode.category(character).label == "Mn"
    expect fold_character(character).is_empty() == (is_optional or character == 'ـ')
  }
}

test "every decimal digit in Unicode folds to its value, and nothing folds to another digit" {
  set_time_limit(120s)
  for code in 0..=0x10ffff {
    character = Char.of(u32(code)) else continue
    if unicode.category(character) is :unassigned | :private_use { continue }
    folded = fold_character(character)
    if unicode.digit_value(character) is some(value) { expect text_of(folded) == "{value}" }
    expect folded.all(each_part => each_part.is_digit() == unicode.is_digit(each_part))
  }
}

test "every character in Unicode folds the same in every case" {
  set_time_limit(120s)
  for code in 0..=0x10ffff {
    character = Char.of(u32(code)) else continue
    text = "{character}"
    for changed in [unicode.upper(text), unicode.lower(text), "{unicode.title_char(character)}"] {
      if changed != text { expect fold(changed) == fold(text) }
    }
  }
}

test "a text folds the same in upper and lower case" (text: Text) {
  expect fold(unicode.upper(text)) == fold(text)
  expect fold(unicode.lower(text)) == fold(text)
}

test "only marks are ever put in another order" {
  set_time_limit(120s)
  for code in 0..=0x10ffff {
    character = Char.of(u32(code)) else continue
    if is_mark(character) or unicode.category(character) is :unassigned | :private_use { continue }
    if unicode.nfd("{character}") != "{character}" { continue }

    // These marks sort last and first, so whatever can move at all would pass one of them.
    between = "\u{345}{character}\u{334}"
    expect unicode.nfd(between) == between
  }
}

test "every character folds the same when it's typed as a letter and its marks" {
  set_time_limit(120s)
  for code in 0..=0x10ffff {
    character = Char.of(u32(code)) else continue
    parts = unicode.nfd("{character}")
    if parts != "{character}" { expect fold(parts) == fold_character(character) }
  }
}

test "every character in Unicode is the same key in every case" {
  set_time_limit(120s)
  for code in 0..=0x10ffff {
    character = Char.of(u32(code)) else continue
    for changed in [unicode.upper_char(character), unicode.lower_char(character)] {
      if changed != character { expect without_case(changed) == without_case(character) }
    }
  }
}

test "joining leaves no character that it would change alone, and no two that join each other" (
  noise: [Text; 2],
) {
  awkward = each("", "\u{212a}", "\u{958}", "\u{344}", "{each(self_joining)}".repeat(each(2..6)))
  expect looks_joined(characters(noise[0] + awkward + noise[1]))
}

test "whatever any character in Unicode becomes when it's joined, it stays" {
  set_time_limit(120s)
  for code in 0..=0x10ffff {
    character = Char.of(u32(code)) else continue
    expect (code, looks_joined(characters("{character}{character}"))) == (code, true)
  }
}

expect not looks_joined(['\u{212a}']) and not looks_joined([self_joining_letter; 2])
expect not looks_joined([each('\u{113c2}', '\u{1611e}'); 2]) and looks_joined(self_joining)

test "only three characters can't be typed again and again, and any two of those can take turns" {
  set_time_limit(120s)
  for code in 0..=0x10ffff {
    character = Char.of(u32(code)) else continue
    if unicode.category(character) is :unassigned | :private_use { continue }
    if not survives_joining(character) { continue }
    is_kept = characters("{character}".repeat(3)) == [character; 3]
    expect (code, is_kept) == (code, not self_joining.has(character))
  }

  for first in self_joining {
    for second in self_joining {
      turns = "{first}{second}".repeat(3)
      expect (characters(turns) == turns.char_list()) == (first != second)
    }
  }
}
