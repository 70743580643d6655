// A password that reaches a policy's `passphrase_length` needs no mix of characters.
import server/scenarios { CommandResult, run_command, write_file }
import ./checker { Checker }
import ./config { Characters, Config, WordList }
import ./main { with_tool }
import ./verdict { Advice, Verdict }

const hub = Config {
  name: "hub",
  min_length: 8,
  max_length: 64,
  characters: Characters { min_lower: 1, min_digits: 1, passphrase_length: 15 },
}

const office_sample: [u8] = embed "../policies/office.json"

fn office(passphrase_length: config.Length?) -> Config {
  sample = config.parse(office_sample)
  Config { ..sample, characters: Characters { ..sample.characters, passphrase_length } }
}

fn judged(policy: Config, password: Str) -> Verdict {
  Checker.new([policy]).check(password).verdicts[0]
}

test "a passphrase needs no digit, but one character less does" {
  expect judged(hub, "plum and violet").is_accepted()
  expect judged(hub, "plum and violet").band == :good
  expect judged(hub, "plum and viola").unmet == [:too_few(:digit, 1)]
}

test "a shorter password that has the mix isn't refused for it, or told of a passphrase" {
  expect judged(hub, "plum7owls")
    == Verdict { policy: "hub", band: :fair, unmet: [], advice: [:lengthen] }
  expect judged(hub, "plum7").unmet == [:too_short(8), :too_predictable(:fair)]
  expect judged(hub, "plum7").advice == [:lengthen]
}

test "a passphrase is counted with its accents joined" {
  cafe = each("caf\u{e9}", "cafe\u{301}")
  expect judged(hub, "{cafe} and plums").unmet == [:too_few(:digit, 1)]
  expect judged(hub, "{cafe} and grapes").is_accepted()
}

test "a passphrase is excused from all six minimums" {
  characters = Characters {
    min_lower: 1,
    min_upper: 1,
    min_letters: 1,
    min_digits: 1,
    min_symbols: 1,
    min_kinds: 1,
    passphrase_length: 15,
  }

  demanding = Config { ..hub, min_band: :weak, characters }
  expect judged(demanding, " ".repeat(14)).unmet.size == 6
  expect judged(demanding, " ".repeat(each(15, 16, 64))).unmet == []
}

test "a passphrase is still held to the band, the lengths and the bans" {
  expect judged(hub, "a".repeat(15)).unmet == [:too_predictable(:fair)]
  expect judged(Config { ..hub, min_length: 16 }, "plum and violet").unmet == [:too_short(16)]
  expect judged(hub, "a".repeat(65)).unmet == [:too_long(64)]

  banning = Config { ..hub, banned: [WordList { words: ["violet"], scope: :anywhere }] }
  expect judged(banning, "plum and violet").unmet == [:banned]
}

test "a passphrase is still held to the characters that are allowed" {
  expect judged(office(20), "plum tractor owls meadow lantern").explain()
    == "office: accepted (strong)\n"
  expect judged(office(20), each("plum <tractor> and owls", "plum tractor and öwls")).explain()
    == "office: refused (strong)\n  - It has a character that isn't allowed.\n"
}

test "a passphrase is still held to another policy's minimums" {
  report = Checker.new([hub, office(each(some(20), none))]).check("plum and violet")
  expect report.verdicts.map(each_verdict => each_verdict.unmet)
    == [[], [:too_few(:digit, 1), :too_few_kinds(3)]]
}

test "with none of the six minimums, a passphrase's length changes no answer" (noise: Text) {
  plain = Config { ..hub, characters: Characters { forbidden: "<" } }
  relaxed = Config { ..hub, characters: Characters { forbidden: "<", passphrase_length: 15 } }
  for password in ["plum", "plum and viola", "plum and violet", "plum <and> violet", noise] {
    expect Checker.new([relaxed]).check(password) == Checker.new([plain]).check(password)
  }
}

expect Advice.use_passphrase(1).message()
  == "Make it at least 1 character long, and it needs no particular mix."

test "missing any of the six minimums brings the passphrase tip, even to a strong password" {
  characters = each(
    Characters { min_lower: 20 },
    Characters { min_upper: 1 },
    Characters { min_letters: 20 },
    Characters { min_digits: 2 },
    Characters { min_symbols: 2 },
    Characters { min_kinds: 4 },
  )

  policy = Config { ..hub, characters: Characters { ..characters, passphrase_length: 21 } }
  expect judged(policy, "plum tractor, 9 owls").band == :strong
  expect judged(policy, "plum tractor, 9 owls").advice.last() == :use_passphrase(21)
}

fn has_the_tip(given: Verdict) -> Bool { given.advice.any(tip => tip is :use_passphrase(_)) }

test "a refusal for anything but the mix brings no passphrase tip" {
  banning = Config { ..hub, banned: [WordList { words: ["violet"], scope: :anywhere }] }
  for (policy, password) in [
    (hub, "a".repeat(15)),
    (Config { ..hub, min_length: 16 }, "plum and violet"),
    (banning, "plum and violet"),
    (office(20), "Plum <7> owls"),
  ] {
    expect not judged(policy, password).is_accepted() and not has_the_tip(judged(policy, password))
  }
}

test "a passphrase tip names its own policy's length, and is all that the length adds" {
  report = Checker.new([hub, office(20)]).check("plum and violet")
  before = Checker.new([hub, office(none)]).check("plum and violet")
  expect not report.is_accepted() and not has_the_tip(report.verdicts[0])
  expect report.explain()
    == before.explain()
      + "  Tip: Make it at least 20 characters long, and it needs no particular mix.\n"
}

test "a report that says to shorten a password doesn't also offer a passphrase" {
  legacy = Config { name: "legacy", min_length: 6, max_length: 10 }
  short_hub = Config { ..hub, max_length: 10 }
  for configs in [[legacy, hub], [short_hub, Config { ..hub, name: "other" }]] {
    too_long = Checker.new(configs).check("plum violet")
    expect too_long.verdicts[0].advice.has(:shorten) and not too_long.verdicts.any(has_the_tip)
    expect too_long.verdicts[1].unmet == [:too_few(:digit, 1)]
    expect not has_the_tip(Checker.new(configs).check("plum viola").verdicts[1])
  }
}

test "the passphrase tip is only given if another policy allows a passphrase that long" {
  (max_length, last_tip) = each(
    (10, ""),
    (14, ""),
    (15, "  Tip: Make it at least 15 characters long, and it needs no particular mix.\n"),
  )

  report =
    Checker.new([hub, Config { name: "legacy", min_length: 6, max_length }]).check("plum owls")
  expect not report.is_accepted()
  expect report.explain()
    == "hub: refused (fair)\n  - It needs at least 1 digit.\n  Tip: Make it longer.\n{last_tip}"
      + "legacy: accepted (fair)\n  Tip: Make it longer.\n"
}

test "the passphrase tip is only given if its own policy allows a passphrase that long" {
  expect judged(Config { ..hub, max_length: 12 }, "plum and owl")
    == Verdict { policy: "hub", band: :good, unmet: [:too_few(:digit, 1)], advice: [] }
}

test "the passphrase tip names `passphrase_length`, even where `min_length` is higher" {
  expect judged(Config { ..hub, min_length: 16 }, "plum owls").advice.last() == :use_passphrase(15)
}

test "a passphrase needs no mix, and a shorter password is told of that choice" with scenarios {
  with_tool(() => {
    write_file(
      "hub.json",
      """
        \{"name": "hub", "min_length": 8, "max_length": 64,
         "characters": \{"min_lower": 1, "min_digits": 1, "passphrase_length": 15}}
        """,
    )

    accepted = run_command("check hub.json", input: "plum and violet")
    expect accepted.exit_code == 0 and accepted.stdout.starts_with("hub: accepted (good)\n")
    expect run_command("check hub.json office.json", input: "plum and violet").exit_code == 1
    expect run_command("check hub.json", input: "plum and viola") == CommandResult {
      exit_code: 1,
      stdout: """
        hub: refused (good)
          - It needs at least 1 digit.
          Tip: Avoid runs of neighboring keys.
          Tip: Make it longer.
          Tip: Make it at least 15 characters long, and it needs no particular mix.

        """,
    }
  })
}
