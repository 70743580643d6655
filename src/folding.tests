import unicode
import ./helpers { all_characters, assigned_characters }

expect characters("cafe\u{301}") == characters("caf\u{e9}")
expect characters("cafe\u{301}").size == 4

expect fold("PassWord 1!") == "password 1!".char_list()
expect fold("Straße") == fold("STRASSE")
expect fold("İSTANBUL") == fold("istanbul")
expect fold("IŞIK") == fold("ışık")
expect fold("ΟΔΥΣΣΕΥΣ") == fold("Οδυσσευς")
expect fold("Ｐáss\u{200b}") == "pass".char_list()
expect fold("कि") != fold("का")

// The nonspacing and enclosing marks in these ranges make no difference to a word.
const optional_ranges: List<(Int, Int)> = [
  (0x300, 0x36f),
  (0x483, 0x489),
  (0x590, 0x6ff),
  (0x870, 0x8ff),
  (0x1ab0, 0x1aff),
  (0x1dc0, 0x1dff),
  (0x20d0, 0x20ff),
  (0x2de0, 0x2dff),
  (0xa66f, 0xa69f),
  (0xfb1e, 0xfb1e),
  (0xfe20, 0xfe2f),
  (0x10ec0, 0x10eff),
]

// The iota subscript is left out, since it's a letter in capitals.
pub fn optional_marks() -> List<Char> {
  var marks = List<Char>()
  for (first, last) in optional_ranges {
    for code in first..=last {
      mark = Char.of(u32(code)) else panic("the ranges have only characters")
      if unicode.category(mark).label is "Mn" | "Me" and code != 0x345 { marks.push(mark) }
    }
  }

  marks
}

test "in all of Unicode, only optional marks, the tatweel and what's invisible are ignored" {
  set_time_limit(120s)
  optional = Set.of(optional_marks() + ['ـ'])
  for character in assigned_characters() {
    is_made_of_those = unicode.nfkd("{character}").chars
      .all(part => { optional.has(part) or unicode.is_default_ignorable(part) })

    expect (Int(character), fold_character(character).is_empty())
      == (Int(character), is_made_of_those)
  }
}

// This goes by Unicode's scripts, so it would notice a range that's missing from both lists.
test "Cyrillic's, Hebrew's and Arabic's marks are ignored, and no other script's own are" {
  set_time_limit(120s)
  var exceptions = List<Char>()
  for mark in all_characters() {
    if not is_mark(mark) or unicode.is_default_ignorable(mark) { continue }
    script = unicode.script(mark)
    if script == :inherited { continue }
    is_optional = script is :cyrillic | :hebrew | :arabic
    if fold_character(mark).is_empty() != is_optional { exceptions.push(mark) }
  }

  expect exceptions == ['\u{1e08f}']  // It's part of a word, as README.md's limits say.
}

test "every decimal digit in Unicode folds to its value, and nothing folds to another digit" {
  set_time_limit(120s)
  for character in assigned_characters() {
    folded = fold_character(character)
    if unicode.digit_value(character) is some(value) { expect text_of(folded) == "{value}" }
    expect folded.all(each_part => each_part.is_digit() == unicode.is_digit(each_part))
  }
}

test "every character in Unicode folds the same in every case" {
  set_time_limit(120s)
  for character in all_characters() {
    text = "{character}"
    for changed in [unicode.upper(text), unicode.lower(text), "{unicode.title_char(character)}"] {
      if changed != text { expect fold(changed) == fold(text) }
    }
  }
}

test "a text folds the same in upper and lower case" (text: Text) {
  expect fold(unicode.upper(text)) == fold(text)
  expect fold(unicode.lower(text)) == fold(text)
}

test "only marks are ever put in another order" {
  set_time_limit(120s)
  for character in assigned_characters() {
    if is_mark(character) or unicode.nfd("{character}") != "{character}" { continue }

    // These marks sort last and first, so whatever can move at all would pass one of them.
    between = "\u{345}{character}\u{334}"
    expect unicode.nfd(between) == between
  }
}

test "every character folds the same when it's typed as a letter and its marks" {
  set_time_limit(120s)
  for character in all_characters() {
    parts = unicode.nfd("{character}")
    if parts != "{character}" { expect fold(parts) == fold_character(character) }
  }
}

test "every character in Unicode is the same key in every case" {
  set_time_limit(120s)
  for character in all_characters() {
    for changed in [unicode.upper_char(character), unicode.lower_char(character)] {
      if changed != character { expect without_case(changed) == without_case(character) }
    }
  }
}

test "joining leaves no character that it would change alone, and no two that join each other" (
  noise: [Text; 2],
) {
  awkward = each("", "\u{212a}", "\u{958}", "\u{344}", "{each(self_joining)}".repeat(each(2..6)))
  expect looks_joined(characters(noise[0] + awkward + noise[1]))
}

test "whatever any character in Unicode becomes when it's joined, it stays" {
  set_time_limit(120s)
  for character in all_characters() {
    expect (Int(character), looks_joined(characters("{character}{character}")))
      == (Int(character), true)
  }
}

expect not looks_joined(['\u{212a}']) and not looks_joined([self_joining_letter; 2])
expect not looks_joined([each('\u{113c2}', '\u{1611e}'); 2]) and looks_joined(self_joining)

test "only three characters can't be typed again and again, and any two of those can take turns" {
  set_time_limit(120s)
  for character in assigned_characters() {
    if not survives_joining(character) { continue }
    is_kept = characters("{character}".repeat(3)) == [character; 3]
    expect (Int(character), is_kept) == (Int(character), not self_joining.has(character))
  }

  for first in self_joining {
    for second in self_joining {
      turns = "{first}{second}".repeat(3)
      expect (characters(turns) == turns.char_list()) == (first != second)
    }
  }
}
