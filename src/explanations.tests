// The proofs show that an explanation is made of stock lines. These tests pin their wording, and
// try them on passwords that have every kind of pattern, under policies that conflict.
import sim
import ./checker { Checker }
import ./config { Config, WordList }
import ./policy { shop }
import ./verdict { Advice }

fn rivals() -> Checker {
  Checker.new([
    Config { name: "old", min_length: 6, max_length: 10 },
    Config {
      name: "new",
      min_length: 12,
      max_length: 64,
      min_band: :strong,
      banned: [WordList { words: ["dragon"], scope: :anywhere }],
      look_alikes: ["a@", "o0"],
    },
    Config { name: "mid", min_length: 1, max_length: 40, min_band: :good },
  ])
}

const conflict_lines = """
  Conflict: new needs at least 12 characters, but old allows at most 10 characters.
  Conflict: mid needs a score of 36, which is out of reach when old allows at most 10 characters.

  """

const reasons: List<Text> = [
  "  - It needs at least 1 character.",
  "  - It needs at least 6 characters.",
  "  - It needs at least 12 characters.",
  "  - It can have at most 10 characters.",
  "  - It can have at most 40 characters.",
  "  - It can have at most 64 characters.",
  "  - It is banned, or has a banned part.",
  "  - It is too easy to guess: it has to rate as fair.",
  "  - It is too easy to guess: it has to rate as good.",
  "  - It is too easy to guess: it has to rate as strong.",
  "  Tip: Start over, since changing case or swapping in look-alikes won't help.",
  "  Tip: Avoid common words, even with look-alike characters.",
  "  Tip: Leave out your own details.",
  "  Tip: Avoid dates and years.",
  "  Tip: Avoid repeating yourself.",
  "  Tip: Avoid runs of neighboring keys.",
  "  Tip: Avoid letters or digits in order.",
  "  Tip: Make it longer.",
  "  Tip: Make it shorter.",
]

fn is_heading(line: Str) -> Bool {
  for name in ["old", "new", "mid"] {
    for outcome in ["accepted", "refused"] {
      for band in ["weak", "fair", "good", "strong", "not rated"] {
        if line == "{name}: {outcome} ({band})" { return true }
      }
    }
  }

  false
}

const user: List<Text> = ["Marta Nowak", "1983-05-17"]

// Each row has two spellings that have the same faults.
table Part     | text: Str    | twin: Str      | tip: Advice {
  word         | "dragon"     | "DR@G0N"       | :avoid_words
  name         | "Marta"      | "n0w@k"        | :avoid_details
  birthday     | "17.05.83"   | "19830517"     | :avoid_details
  date         | "24/12/1975" | "2031-07-28"   | :avoid_dates
  year         | "2027"       | "1958"         | :avoid_dates
  repeat       | "xkxkxk"     | "猫猫猫猫猫猫" | :avoid_repeats
  keyboard_run | "qwerty"     | "ZXCVBN"       | :avoid_keyboard_runs
  sequence     | "stuvwx"     | "едгвба"       | :avoid_sequences
  plain        | "%"          | "ü"            | :lengthen
}

test "two passwords with the same kind of pattern get the very same explanation" {
  part = each(Part.all)
  report = rivals().check(part.text, user)
  expect report.verdicts[1].advice.has(part.tip)
  expect report.verdicts[1].explain() == rivals().check(part.twin, user).verdicts[1].explain()
}

test "an explanation has only known lines, and always the same conflicts" (
  parts: [Part; 6],
  noise: Text,
  other_detail: Text,
) {
  chosen = parts[..Sim.below(parts.size + 1)].map(part => part.text).join("")
  for password in [chosen, chosen + noise, other_detail + chosen] {
    explanation = rivals().check(password, user + [other_detail]).explain()
    expect explanation.ends_with(conflict_lines)

    lines = explanation.trim_suffix(conflict_lines).lines()
    expect lines.count(is_heading) == 3
    for line in lines { expect is_heading(line) or reasons.has(copy line) }
  }
}

test "different passwords with the same faults get the very same explanation" {
  expect shop().judge(each("password", "P@$5w0rd", "5tr4ß3\u{200b}\u{200b}")).explain() == """
    shop: refused (weak)
      - It is banned, or has a banned part.
      - It is too easy to guess: it has to rate as fair.
      Tip: Start over, since changing case or swapping in look-alikes won't help.
      Tip: Avoid common words, even with look-alike characters.
      Tip: Make it longer.

    """
}
