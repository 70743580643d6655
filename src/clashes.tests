import unicode
import ./checker { Checker }
import ./config { Characters }

fn asking(name: Str, characters: Characters, max_length: Int = 64) -> Config {
  Config { name, min_length: 1, max_length, min_band: :weak, characters }
}

fn accepts(configs: [Config], password: Str) -> Bool {
  report = Checker.new(configs).check(password)
  report.is_accepted() and report.conflicts.is_empty()
}

fn messages(configs: [Config]) -> List<Text> {
  Checker.new(configs).conflicts().map(conflict => conflict.message())
}

test "three policies can clash when no two do, and only they are named" {
  a = asking("a", Characters { min_digits: 4 })
  b = asking("b", Characters { min_symbols: 4 })
  c = asking("c", Characters {}, max_length: 7)
  d = asking("d", Characters {})
  e = Config { ..c, name: "e" }
  for at, first in [a, b, c, d] {
    for second in [a, b, c, d][..at] { expect messages([first, second]) == [] }
  }

  expect Checker.new([a, d, b, c]).conflicts() == [:characters(["a", "b", "c"])]
  expect messages([a, d, b, c, e])
    == ["Nothing can meet the character and length rules of a, b and c."]
  expect blame([e, b, d, a, c]) == ["e", "b", "a"]
  expect accepts([a, d, b, Config { ..c, max_length: 8 }], "1#3$5%7&")
}

test "an alphabet clashes with kinds that it lacks, and with another that it shares nothing with" {
  pin = asking("pin", Characters { allowed: "0123456789" })
  expect messages([asking("office", Characters { min_kinds: 3 }), pin])
    == ["Nothing can meet the character and length rules of office and pin."]
  expect blame([pin, asking("word", Characters { allowed: "abc" })]) == ["pin", "word"]
  expect accepts([pin, asking("word", Characters { allowed: "abc9" })], "9")
}

test "another script's digit is a way around forbidden ones, unless only ASCII is allowed" {
  rules = Characters { min_digits: 1, forbidden: "0123456789" }
  expect accepts([asking("odd", rules)], "٤")
  expect messages([asking("odd", Characters { ..rules, ascii_only: true })])
    == ["Nothing can meet the character and length rules of odd."]
}

test "one letter counts toward several rules, and a report lists the new conflict last" {
  rules = Characters { min_letters: 3, min_upper: 1, min_kinds: 3 }
  expect accepts([asking("tight", rules, max_length: 4)], "Axq7")

  short = asking("tight", rules, max_length: 3)
  expect Checker.new([short]).conflicts() == [:characters(["tight"])]
  expect Checker.new([Config { ..short, min_length: 5 }]).check("Ax7").explain() == """
    tight: refused (weak)
      - It needs at least 5 characters.
      - It needs at least 3 letters.
    Conflict: tight needs at least 5 characters, but tight allows at most 3 characters.
    Conflict: Nothing can meet the character and length rules of tight.

    """
}

test "a password needs one character, though it may be in no class" {
  expect accepts([asking("blank", Characters { allowed: " a", forbidden: "a" })], " ")
  expect blame([asking("none", Characters { allowed: "a", forbidden: "a" })]) == ["none"]
  expect blame([asking("stretch", Characters { min_letters: 1, allowed: "\u{640}" })])
    == ["stretch"]
}

test "the largest counts clash, and don't overflow" {
  most = Int.max_value()
  rules = Characters { min_lower: most, min_upper: most, min_digits: most, min_symbols: most }
  expect blame([asking("huge", rules, max_length: 0xffff_ffff)]) == ["huge"]
  expect blame([asking("long", Characters { min_letters: 0xffff_ffff }, 0xffff_ffff)]) == []
}

fn all_in_category(label: Str) -> Text {
  var text = ""
  for code in 0..=0x10ffff {
    character = Char.of(u32(code)) else continue
    if unicode.category(character).label == label { text.push_char(character) }
  }

  text
}

test "forbidding every digit in Unicode clashes with needing one, but leaving one doesn't" {
  set_time_limit(120s)
  digits = all_in_category("Nd")
  expect blame([asking("all", Characters { min_digits: 1, forbidden: digits })]) == ["all"]

  last = "{digits.char_list().last() else panic("Unicode has digits")}"
  rules = Characters { min_digits: 1, forbidden: digits.replace(last, "") }
  expect accepts([asking("most", rules)], last)
}

test "a capital that always becomes another, as the Kelvin sign does, is no way out of a clash" {
  set_time_limit(120s)
  capitals = all_in_category("Lu") + all_in_category("Lt")
  expect blame([asking("all", Characters { min_upper: 1, forbidden: capitals })]) == ["all"]
}

test "a letter that joins a copy of itself needs room for something between the copies" {
  e = "{self_joining_letter}"
  alone = Characters { min_letters: 2, allowed: e }
  expect not accepts([asking("rai", alone)], e + e)
  expect blame([asking("rai", alone)]) == ["rai"]
  expect accepts([asking("rai", Characters { ..alone, min_letters: 1 })], e)
  expect accepts([asking("rai", Characters { ..alone, allowed: "{e}x" }, max_length: 2)], "xx")

  spaced = Characters { min_letters: 3, min_digits: each(0, 1, 2), allowed: "{e}7" }
  expect accepts([asking("rai", spaced, max_length: 5)], "{e}7{e}7{e}")
  expect blame([asking("rai", spaced, max_length: 4)]) == ["rai"]
}

// The search counts characters as if none joined another. This shows that they can be typed that
// way: first the letters that have no case, and then each other class.
test "but for that letter, a character of any class can be typed again and again" {
  set_time_limit(120s)
  var counted = List<Char>(), attachments = Set<Char>()
  for code in 0..=0x10ffff {
    character = Char.of(u32(code)) else continue
    if unicode.category(character) is :unassigned | :private_use { continue }
    if not folding.survives_joining(character) { continue }
    attachments.extend(unicode.nfd("{character}").char_list()[1..])
    if CharacterClass.all.any(class => class.has(character)) { counted.push(character) }
    if not CharacterClass.letter.has(character) {
      kept_apart = [self_joining_letter, character, self_joining_letter]
      expect folding.characters("{self_joining_letter}{character}{self_joining_letter}")
        == kept_apart
    }
  }

  for character in counted {
    is_kept = folding.characters("{character}".repeat(3)) == [character; 3]
    expect (character, is_kept) == (character, character != self_joining_letter)
    if classes.kinds.any(kind => kind.has(character)) {
      expect not attachments.has(unicode.nfd("{character}").char_list()[0])
    }
  }
}
