// Compares the library with a slow, plain model that calls none of its code. The proofs show that
// the cheapest patterns are chosen. This shows that the right ones are found.
import ./checker { Checker }
import ./config { Config, Costs, WordList }
import ./keyboard { Row }

// Passwords are made of these, so that patterns often form and overlap.
table Part | text: Str {
  a        | "a"
  at_sign  | "@"
  b        | "B"
  c        | "c"
  cab      | "cab"
  abba     | "Abba"
  bad      | "b@d"
  d        | "d"
  dan      | "dan"
  zero     | "0"
  one      | "1"
  two      | "2"
  nineteen | "19"
  dot      | "."
  day      | "2.1."
}

fn small_config() -> Config {
  Config {
    name: "small",
    min_length: 4,
    max_length: 24,
    costs: Costs {
      character: 5,
      word: 7,
      detail: 2,
      date: 11,
      year: 8,
      repeat: 6,
      sequence: 9,
      keyboard_run: 3,
      keyboard_key: 2,
    },
    banned: [
      WordList { words: ["cab", "abba"] },
      WordList { words: ["bad"], scope: :anywhere, cost: 4 },
    ],
    look_alikes: ["a@"],
    keyboard: [Row { keys: "a1c.9" }],
  }
}

fn plain(text: Str) -> Text { text.lower_ascii().replace("@", "a") }

fn is_model_run(piece: Str, follows: fn(u8, u8) -> Bool) -> Bool {
  lower = piece.lower_ascii()
  for at in 1..lower.size {
    if not follows(lower[at - 1], lower[at]) { return false }
  }

  lower.size >= 3
}

fn are_model_neighbors(a: u8, b: u8) -> Bool {
  "a1c.9".find(a) is some(i) and "a1c.9".find(b) is some(j) and (i - j).abs() <= 1
}

fn is_model_step(a: u8, b: u8) -> Bool { Int(a) + 1 == b and (a.is_letter() or a.is_digit()) }

// Writes the date in every way that's allowed.
pub fn is_spelling_of(piece: Str, year: Int, month: Int, day: Int) -> Bool {
  for y in ["{year}", (year % 100).zero_pad(2)] {
    for m in ["{month}", month.zero_pad(2)] {
      for d in ["{day}", day.zero_pad(2)] {
        for s in ["", ".", "-", "/", "_", " "] {
          if ["{d}{s}{m}{s}{y}", "{m}{s}{d}{s}{y}", "{y}{s}{m}{s}{d}"].has(copy piece) {
            return true
          }
        }
      }
    }
  }

  false
}

pub fn is_model_date(piece: Str) -> Bool {
  if not (4 <= piece.size <= 10) or not piece.bytes.all(b => b.is_digit() or ".-/_ ".has(b)) {
    return false
  }

  for year in 1900..=2099 {
    if not piece.contains((year % 100).zero_pad(2)) { continue }
    february = if year % 4 == 0 and year != 1900 { 29 } else { 28 }
    for index, days in [31, february, 31, 30, 31, 30, 31, 31, 30, 31, 30, 31] {
      if not piece.contains("{index + 1}") { continue }
      for day in 1..=days {
        if piece.contains("{day}") and is_spelling_of(piece, year, index + 1, day) { return true }
      }
    }
  }

  false
}

// The cost of each way to take this stretch as one piece, for the user Dan, born on 2019-01-02.
fn model_costs(password: Str, start: Int, end: Int) -> List<Int> {
  piece = password[start..end]
  key = plain(piece)
  var costs = List<Int>()
  if piece.size == 1 { costs.push(5) }
  if key == "cab" or key == "abba" { costs.push(7) }
  if key == "bad" { costs.push(4) }
  if key == "dan" or key == "2019" or is_spelling_of(piece, 2019, 1, 2) { costs.push(2) }
  if is_model_date(piece) { costs.push(11) }
  if piece.size == 4 and piece.to_u64() is some(year) and 1900 <= year <= 2099 { costs.push(8) }
  if is_model_run(piece, are_model_neighbors) { costs.push(3 + 2 * piece.size) }
  if is_model_run(piece, is_model_step) or is_model_run(piece, (a, b) => is_model_step(b, a)) {
    costs.push(9)
  }

  for earlier in 0..start {
    counts = piece.size >= 3 or (piece.size == 2 and start - earlier <= 2)
    if counts and plain(password[earlier..]).starts_with(key) { costs.push(6) }
  }

  costs
}

fn model_score(password: Str) -> Int {
  var best: List<Int> = [0]
  for end in 1..=password.size {
    var totals = List<Int>()
    for start in 0..end {
      totals.extend(model_costs(password, start, end).map(cost => best[start] + cost))
    }

    best.push(totals.min() else panic("a lone character is always a piece"))
  }

  best[password.size]
}

test "the score and the outcome match the model's" (parts: [Part; 6], count: u8) {
  set_time_limit(120s)
  password = parts[..count % 7].map(part => part.text).join("")
  user: List<Text> = ["Dan", "2019-01-02"]
  checker = Checker.new([small_config()])
  bits = model_score(password)
  expect checker.policies[0].score(password, user)?.bits == bits

  key = plain(password)
  is_banned = key == "cab" or key == "abba" or key.contains("bad")
  expect checker.check(password, user).is_accepted()
    == (password.size >= 4 and not is_banned and bits >= 24)
}

// Random parts seldom make a date that can be read in only one order, so these are tried too.
test "strings of digits score as in the model" {
  set_time_limit(120s)
  fields = ["2", "02", "13", "29", "00", "1900"]
  separator = each("", ".", "-", "/", "_", " ", ",")
  checker = Checker.new([small_config()])
  first = fields[each(0..fields.size)]
  for second in fields {
    for third in fields {
      password = [first, second, third].join(separator)
      expect checker.policies[0].score(password, ["Dan", "2019-01-02"])?.bits
        == model_score(password)
    }
  }
}

// The wording is fixed, so a character that it never uses can only have come from the password.
test "no explanation has any of the password or the user's details" (
  picks: List<u8>,
  with_detail: Bool,
) {
  password = picks.map(pick => ["猫", "犬", "я", "ю", "@", "#"][pick % 6]).join("")
  secret = Config { ..small_config(), banned: [WordList { words: ["猫犬"], scope: :anywhere }] }
  explanation =
    Checker.new([secret]).check(password, if with_detail { ["яю"] } else { [] }).explain()
  expect not password.char_list().any(character => explanation.contains("{character}"))
}

test "any text can be checked" (password: Text, user: List<Text>) {
  expect Checker.new([small_config()]).check(password, user).verdicts.size == 1
}
