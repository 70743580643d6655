import json
import server/scenarios { CommandResult, run_command, write_file }
import ./config { Config }
import ./helpers { asking }
import ./main { outcome, scored, with_tool }
import ./policy { Policy }

fn office_with(characters: Characters) -> Policy { Policy.new(asking("office", characters)) }

test "a strong password is refused if it has too few kinds, and gets no tip" {
  office = office_with(Characters { min_kinds: 3 })
  expect office.judge("plum tractor, 9 owls").explain() == "office: accepted (strong)\n"
  expect office.judge("plum tractor 9 owls").explain() == """
    office: refused (strong)
      - It needs at least 3 of these: lowercase, uppercase, digits, symbols.

    """
}

test "every script's characters count, but ignored ones don't" {
  expect office_with(Characters { min_kinds: 4 }).judge("Ñß٤€").unmet == []
  expect office_with(Characters { min_kinds: 4 }).judge("Ñß²€").unmet == [:too_few_kinds(4)]
  expect office_with(Characters { min_letters: 2 }).judge("猫犬").unmet == []
  expect office_with(Characters { min_letters: 2 }).judge("猫\u{640}").unmet
    == [:too_few(:letter, 2)]
  expect office_with(Characters { min_lower: 1 }).judge("猫犬").unmet == [:too_few(:lower, 1)]
  expect office_with(Characters { min_kinds: 1 }).judge("猫 犬").unmet == [:too_few_kinds(1)]
}

test "a character counts each time that it occurs, once it's joined" {
  expect office_with(Characters { min_digits: 3 }).judge("777").unmet == []
  expect office_with(Characters { min_digits: 4 }).judge("777").unmet == [:too_few(:digit, 4)]

  // These two letters make one Korean syllable.
  expect office_with(Characters { min_letters: 2 }).judge("\u{1100}\u{1161}").unmet
    == [:too_few(:letter, 2)]
}

fn lines_when_all_are(count: Int) -> List<Text> {
  demanding = office_with(Characters {
    min_lower: count,
    min_upper: count,
    min_letters: count,
    min_digits: count,
    min_symbols: count,
    min_kinds: count,
  })

  demanding.judge(" ").unmet.map(rule => rule.message())
}

expect lines_when_all_are(0) == []

expect lines_when_all_are(1) == [
  "It needs at least 1 lowercase letter.",
  "It needs at least 1 uppercase letter.",
  "It needs at least 1 letter.",
  "It needs at least 1 digit.",
  "It needs at least 1 symbol.",
  "It needs at least 1 of these: lowercase, uppercase, digits, symbols.",
]

expect lines_when_all_are(2) == [
  "It needs at least 2 lowercase letters.",
  "It needs at least 2 uppercase letters.",
  "It needs at least 2 letters.",
  "It needs at least 2 digits.",
  "It needs at least 2 symbols.",
  "It needs at least 2 of these: lowercase, uppercase, digits, symbols.",
]

fn refuses(characters: Characters, password: Str) -> Bool {
  unmet = office_with(characters).judge(password).unmet
  expect unmet == [] or unmet == [:not_allowed]
  not unmet.is_empty()
}

test "a forbidden character is matched with its accents joined, and isn't folded" {
  rules = Characters { forbidden: each("\u{e9}<", "e\u{301}<") }
  expect refuses(rules, each("caf\u{e9}", "cafe\u{301}", "a<b"))
  expect not refuses(rules, each("cafe", "CAFÉ", "＜", "<\u{338}"))
}

test "an allowed character is matched with its accents joined too" {
  rules = Characters { allowed: some(each("\u{e9}", "e\u{301}")) }
  expect not refuses(rules, each("\u{e9}", "e\u{301}"))
  expect refuses(rules, each("e", "\u{301}", "É"))
}

test "ASCII is from the space to the tilde" {
  rules = Characters { ascii_only: true }
  expect not refuses(rules, "a b~")
  expect refuses(rules, each("ab\u{200b}", "a\u{1f}", "a\u{7f}", "a\tb", "é"))
}

test "`allowed` has no ranges, and `forbidden` overrules it" {
  rules = Characters { allowed: "a-z", forbidden: "z" }
  expect not refuses(rules, "a-a")
  expect refuses(rules, each("b", "z", "A", "a a", "a\u{200b}"))
}

test "a character counts even if it isn't allowed" {
  expect office_with(Characters { min_digits: 2, allowed: "a" }).judge("a12").unmet
    == [:not_allowed]
}

test "the office's sample has rules for characters" with scenarios {
  with_tool(() => {
    expect run_command("check office.json", input: "plum tractor, 9 owls")
      == CommandResult { stdout: "office: accepted (strong)\n" }

    expect run_command("check office.json", input: "plum <tractor> and owls") == CommandResult {
      exit_code: 1,
      stdout: """
        office: refused (strong)
          - It needs at least 1 digit.
          - It needs at least 3 of these: lowercase, uppercase, digits, symbols.
          - It has a character that isn't allowed.

        """,
    }
  })
}

test "the Kelvin sign is ASCII once it's joined, and a wide K isn't" with scenarios {
  with_tool(() => {
    expect outcome("plum tractor, 9 owls\u{212a}", "office.json") == ["office: accepted (strong)"]
    expect outcome("plum tractor, 9 owls\u{ff2b}", "office.json")
      == ["office: refused (strong)", "  - It has a character that isn't allowed."]
  })
}

const shop_sample: [u8] = embed "../policies/shop.json"

// Writes the shop's sample to strict.json, with rules for characters.
fn write_strict_shop(max_length: Int) {
  strict = Config {
    ..config.parse(shop_sample),
    max_length,
    characters: Characters { min_upper: 2, min_digits: 1, min_symbols: 2, forbidden: "@<" },
  }

  write_file("strict.json", json.encode(strict))
}

test "character rules come after the lengths and before the ban, and change no score"
    with scenarios {
  with_tool(() => {
    write_strict_shop(max_length: 64)
    expect scored("P@ssw0rd", "strict.json") == "1-8 word 10\ntotal 10\n"
    expect run_command("check strict.json", input: "P@ssw0rd") == CommandResult {
      exit_code: 1,
      stdout: """
        shop: refused (weak)
          - It needs at least 2 uppercase letters.
          - It needs at least 2 symbols.
          - It has a character that isn't allowed.
          - It is banned, or has a banned part.
          - It is too easy to guess: it has to rate as fair.
          Tip: Start over, since changing case or swapping in look-alikes won't help.
          Tip: Avoid common words, even with look-alike characters.
          Tip: Make it longer.

        """,
    }
  })
}

test "character rules are checked even if the password is too long to score" with scenarios {
  with_tool(() => {
    write_strict_shop(max_length: 8)
    expect run_command("check strict.json", input: "P@ssw0rd##") == CommandResult {
      exit_code: 1,
      stdout: """
        shop: refused (not rated)
          - It can have at most 8 characters.
          - It needs at least 2 uppercase letters.
          - It has a character that isn't allowed.
          Tip: Make it shorter.

        """,
    }
  })
}
