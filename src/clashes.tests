import unicode
import server/scenarios { CommandResult, run_command, write_file }
import ./checker { Checker, conflict_messages }
import ./config { Characters }
import ./helpers { all_characters, as_text, asking, assigned_characters }
import ./main { with_tool }

fn accepts(configs: [Config], password: Str) -> Bool {
  report = Checker.new(configs).check(password)
  report.is_accepted() and report.conflicts.is_empty()
}

test "three policies can clash when no two do, and only they are named" {
  a = asking("a", Characters { min_digits: 4 })
  b = asking("b", Characters { min_symbols: 4 })
  c = asking("c", Characters {}, max_length: 7)
  d = asking("d", Characters {})
  e = Config { ..c, name: "e" }
  for at, first in [a, b, c, d] {
    for second in [a, b, c, d][..at] { expect conflict_messages([first, second]) == [] }
  }

  expect Checker.new([a, d, b, c]).conflicts() == [:characters(["a", "b", "c"])]
  expect conflict_messages([a, d, b, c, e])
    == ["Nothing can meet the character and length rules of a, b and c."]
  expect blame([e, b, d, a, c]) == ["e", "b", "a"]
  expect accepts([a, d, b, Config { ..c, max_length: 8 }], "1#3$5%7&")
}

test "an alphabet clashes with kinds that it lacks, and with another that it shares nothing with" {
  pin = asking("pin", Characters { allowed: "0123456789" })
  expect conflict_messages([asking("office", Characters { min_kinds: 3 }), pin])
    == ["Nothing can meet the character and length rules of office and pin."]
  expect blame([pin, asking("word", Characters { allowed: "abc" })]) == ["pin", "word"]
  expect accepts([pin, asking("word", Characters { allowed: "abc9" })], "9")
}

test "another script's digit is a way around forbidden ones, unless only ASCII is allowed" {
  rules = Characters { min_digits: 1, forbidden: "0123456789" }
  expect accepts([asking("odd", rules)], "٤")
  expect conflict_messages([asking("odd", Characters { ..rules, ascii_only: true })])
    == ["Nothing can meet the character and length rules of odd."]
}

test "one letter counts toward several rules, and a report lists the clash last" {
  rules = Characters { min_letters: 3, min_upper: 1, min_kinds: 3 }
  expect accepts([asking("tight", rules, max_length: 4)], "Axq7")

  short = asking("tight", rules, max_length: 3)
  expect Checker.new([short]).conflicts() == [:characters(["tight"])]
  expect Checker.new([Config { ..short, min_length: 5 }]).check("Ax7").explain() == """
    tight: refused (weak)
      - It needs at least 5 characters.
      - It needs at least 3 letters.
    Conflict: tight needs at least 5 characters, but tight allows at most 3 characters.
    Conflict: Nothing can meet the character and length rules of tight.

    """
}

test "a password needs one character, though it may be in no class" {
  expect accepts([asking("blank", Characters { allowed: " a", forbidden: "a" })], " ")
  expect blame([asking("none", Characters { allowed: "a", forbidden: "a" })]) == ["none"]
  expect blame([asking("stretch", Characters { min_letters: 1, allowed: "\u{640}" })])
    == ["stretch"]
}

test "the largest counts clash, and don't overflow" {
  most = Int.max_value()
  rules = Characters { min_lower: most, min_upper: most, min_digits: most, min_symbols: most }
  expect blame([asking("huge", rules, max_length: 0xffff_ffff)]) == ["huge"]
  expect blame([asking("long", Characters { min_letters: 0xffff_ffff }, 0xffff_ffff)]) == []
}

fn all_in_category(label: Str) -> Text {
  as_text(all_characters().filter(character => unicode.category(character).label == label))
}

test "forbidding every digit in Unicode clashes with needing one, but leaving one doesn't" {
  set_time_limit(120s)
  digits = all_in_category("Nd")
  expect blame([asking("all", Characters { min_digits: 1, forbidden: digits })]) == ["all"]

  last = "{digits.char_list().last() else panic("Unicode has digits")}"
  rules = Characters { min_digits: 1, forbidden: digits.replace(last, "") }
  expect accepts([asking("most", rules)], last)
}

test "a capital that always becomes another, as the Kelvin sign does, is no way out of a clash" {
  set_time_limit(120s)
  capitals = all_in_category("Lu") + all_in_category("Lt")
  expect blame([asking("all", Characters { min_upper: 1, forbidden: capitals })]) == ["all"]
}

test "a letter that joins a copy of itself needs room for something between the copies" {
  e = "{self_joining_letter}"
  alone = Characters { min_letters: 2, allowed: e }
  expect not accepts([asking("rai", alone)], e + e)
  expect blame([asking("rai", alone)]) == ["rai"]
  expect accepts([asking("rai", Characters { ..alone, min_letters: 1 })], e)
  expect accepts([asking("rai", Characters { ..alone, allowed: "{e}x" }, max_length: 2)], "xx")

  spaced = Characters { min_letters: 3, min_digits: each(0, 1, 2), allowed: "{e}7" }
  expect accepts([asking("rai", spaced, max_length: 5)], "{e}7{e}7{e}")
  expect blame([asking("rai", spaced, max_length: 4)]) == ["rai"]
}

test "a passphrase is a way out of a clash, if every policy allows one that long" {
  hub = asking("hub", Characters { min_digits: 1, passphrase_length: 15 })
  words = Characters { allowed: "abcdefghijklmnopqrstuvwxyz " }
  expect accepts([hub, asking("words", words, max_length: 15)], "plum and violet")
  expect blame([hub, asking("words", words, max_length: 14)]) == ["hub", "words"]
  expect blame([hub, asking("words", words), asking("short", Characters {}, max_length: 14)])
    == ["hub", "words", "short"]
}

test "a passphrase is no way out of another policy's minimums, or of what's allowed" {
  hub = asking("hub", Characters { min_digits: 1, allowed: "ab", passphrase_length: 3 })
  expect blame([hub, asking("pin", Characters { allowed: "12" })]) == ["hub", "pin"]

  office = Characters { min_digits: 1, passphrase_length: each(none, some(65)) }
  expect blame([hub, asking("office", office)]) == ["hub", "office"]
  expect accepts([hub, asking("office", Characters { ..office, passphrase_length: 4 })], "abab")
}

test "one password can be a passphrase for one policy and have the mix for another" {
  digits = asking("digits", Characters { min_digits: 4, passphrase_length: 5 }, max_length: 5)
  symbols = asking("symbols", Characters { min_symbols: 4, passphrase_length: 6 })
  expect accepts([digits, symbols], "#$%&a")
}

test "the longest passphrase is a way out of the largest counts" {
  rules = Characters { min_lower: Int.max_value(), passphrase_length: 0xffff_ffff }
  expect blame([asking("huge", rules, max_length: 0xffff_ffff)]) == []
  expect blame([asking("huge", rules, max_length: 0xffff_fffe)]) == ["huge"]
}

fn texts_of(alphabet: Str, max_length: Int) -> List<Text> {
  if max_length == 0 { return [] }
  folding.characters(alphabet).flat_map(first => {
    ["{first}"] + texts_of(alphabet, max_length - 1).map(rest => "{first}{rest}")
  })
}

test "where characters join, a passphrase is a way out exactly when one can be typed" {
  set_time_limit(120s)
  awkward = "\u{301}\u{113c2}\u{1611e}\u{16d67}e7".char_list()
  (first, second) = (each(awkward), each(awkward))
  allowed = if first == second { "{first}" } else { "{first}{second}" }
  hub = asking("hub", Characters { min_symbols: 1, allowed, passphrase_length: each(1, 2, 4) })
  real = Checker.new([hub, asking("other", Characters { min_letters: each(0, 2) }, max_length: 4)])
  expect real.conflicts().is_empty()
    == texts_of(allowed, 4).any(password => real.check(password).is_accepted())
}

// The search counts characters as if none joined another. This shows that they can be typed that
// way: first the letters that have no case, and then each other class.
test "any character in a class can be typed again and again, except the self-joining letter" {
  set_time_limit(120s)
  var counted = List<Char>(), attachments = Set<Char>()
  for character in assigned_characters() {
    if not folding.survives_joining(character) { continue }
    attachments.extend(unicode.nfd("{character}").char_list()[1..])
    if CharacterClass.all.any(class => class.has(character)) { counted.push(character) }
    if not CharacterClass.letter.has(character) {
      kept_apart = [self_joining_letter, character, self_joining_letter]
      expect folding.characters("{self_joining_letter}{character}{self_joining_letter}")
        == kept_apart
    }
  }

  for character in counted {
    is_kept = folding.characters("{character}".repeat(3)) == [character; 3]
    expect (character, is_kept) == (character, character != self_joining_letter)
    if classes.kinds.any(kind => kind.has(character)) {
      expect not attachments.has(unicode.nfd("{character}").char_list()[0])
    }
  }
}

test "conflicts names the policies whose rules for characters clash" with scenarios {
  with_tool(() => {
    for (name, max_length, rules) in [
      ("a", 64, `{"min_digits": 4}`),
      ("b", 64, `{"min_symbols": 4}`),
      ("c", 7, `{}`),
      ("d", 64, `{}`),
    ] {
      write_file(
        "{name}.json",
        """
          \{"name": "{name}", "min_length": 1, "max_length": {max_length}, "min_band": "weak",
           "characters": {rules}}
          """,
      )
    }

    expect run_command("conflicts a.json d.json b.json c.json") == CommandResult {
      exit_code: 1,
      stdout: "Nothing can meet the character and length rules of a, b and c.\n",
    }
  })
}
