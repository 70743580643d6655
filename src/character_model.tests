// Compares the rules for characters with a plain model, which tries every short password. It calls
// none of the library's code, and has its own lists of what each character is.
import random { Rng }
import ./checker { Checker }
import ./config { Characters, Config }
import ./helpers { asking, draw_text }
import ./verdict { Unmet }

// Two of the first in a row become the second.
const rai = '\u{16d67}'
const double_rai = '\u{16d68}'

const drawn_characters = "aéAǅ猫7٤# \u{640}\u{16d67}".char_list()

// No drawn policy names these, so they stand for the rest of Unicode.
const spare_characters = "zZ9~".char_list()

fn count_in(password: [Char], members: Str) -> Int {
  password.count(character => members.chars.has(character))
}

fn is_in(text: Str, character: Char) -> Bool {
  text.replace("{rai}{rai}", "{double_rai}").chars.has(character)
}

fn is_allowed(rules: Characters, character: Char) -> Bool {
  (rules.allowed is none or (rules.allowed is some(allowed) and is_in(allowed, character)))
    and not is_in(rules.forbidden, character)
    and (not rules.ascii_only or 0x20 <= Int(character) <= 0x7e)
}

fn missed(rules: Characters, password: [Char]) -> List<Unmet> {
  lower = count_in(password, "aéz")
  upper = count_in(password, "AǅZ")
  letters = lower + upper + count_in(password, "猫{rai}{double_rai}")
  digits = count_in(password, "7٤9")
  symbols = count_in(password, "#~")
  kinds = [lower, upper, digits, symbols].count(count => count > 0)

  var unmet = List<Unmet>()
  if lower < rules.min_lower { unmet.push(:too_few(:lower, rules.min_lower)) }
  if upper < rules.min_upper { unmet.push(:too_few(:upper, rules.min_upper)) }
  if letters < rules.min_letters { unmet.push(:too_few(:letter, rules.min_letters)) }
  if digits < rules.min_digits { unmet.push(:too_few(:digit, rules.min_digits)) }
  if symbols < rules.min_symbols { unmet.push(:too_few(:symbol, rules.min_symbols)) }
  if kinds < rules.min_kinds { unmet.push(:too_few_kinds(rules.min_kinds)) }
  if rules.passphrase_length is some(length) and password.size >= length { unmet.clear() }
  if password.any(character => not is_allowed(rules, character)) { unmet.push(:not_allowed) }
  unmet
}

// Puts another character after each `rai`, or returns none if there are too few.
fn typed(password: [Char]) -> Text? {
  var others = password.filter(character => character != rai), text = ""
  for copies in 0..password.size - others.size {
    if copies > 0 { text.push_char(try others.pop()) }
    text.push_char(rai)
  }

  for character in others { text.push_char(character) }
  text
}

// Tries every way to add characters from `choices`, in any numbers.
fn search(configs: [Config], begun: [Char], choices: [Char]) -> Text? {
  if configs.any(each_config => begun.size > each_config.max_length) { return none }
  meets_all = configs.all(each_config => missed(each_config.characters, begun).is_empty())
  if meets_all and begun.size > 0 and typed(begun) is some(password) { return password }
  for at, character in choices {
    if search(configs, begun + [character], choices[at..]) is some(found) { return found }
  }

  none
}

fn some_password(configs: [Config]) -> Text? {
  choices = (spare_characters + [double_rai] + drawn_characters).filter(character => {
    configs.all(each_config => is_allowed(each_config.characters, character))
  })

  search(configs, [], choices)
}

fn to_blame(configs: [Config]) -> List<Text> {
  var kept = copy configs
  for last in reverse configs {
    rest = kept.filter(each_config => each_config.name != last.name)
    if some_password(rest) is none { kept = rest }
  }

  kept.map(each_config => "{each_config.name}")
}

fn draw_count(edit rng: Rng, most: Int) -> Int {
  if rng.below(4) == 0 { 1 + rng.below(most) } else { 0 }
}

fn draw_config(edit rng: Rng, name: Str) -> Config {
  characters = Characters {
    min_lower: draw_count(edit rng, 2),
    min_upper: draw_count(edit rng, 2),
    min_letters: draw_count(edit rng, 4),
    min_digits: draw_count(edit rng, 2),
    min_symbols: draw_count(edit rng, 2),
    min_kinds: draw_count(edit rng, 4),
    allowed: match rng.below(6) {
      0 => some(draw_text(edit rng, drawn_characters, 1, 12))
      1 => some("{rai}{draw_text(edit rng, drawn_characters, 0, 3)}")
      else => none
    },
    forbidden: draw_text(edit rng, drawn_characters, 0, 2),
    ascii_only: rng.below(6) == 0,
    passphrase_length: if rng.below(2) == 0 { some(1 + rng.below(6)) } else { none },
  }

  max_length = max(1 + rng.below(5), 1 + rng.below(5))
  asking(name, characters, max_length)
}

test "a refusal lists the rules that the model says it missed" (seed: u64) {
  var rng = random.new(seed)
  drawn = Config { ..draw_config(edit rng, "drawn"), max_length: 64 }
  real = Checker.new([drawn])
  for _ in 0..8 {
    password = typed(draw_text(edit rng, drawn_characters, 1, 8).char_list()) else continue
    decomposed = password.replace("é", "e\u{301}")
    judged = real.check(decomposed).verdicts[0]
    unmet = missed(drawn.characters, password.char_list())
    expect judged.unmet == unmet

    offered = if judged.advice.last() is some(:use_passphrase(length)) {
      some(length)
    } else {
      none
    }

    lacks_mix = unmet.any(rule => rule != :not_allowed)
    expect offered == if lacks_mix { drawn.characters.passphrase_length } else { none }
  }
}

test "a passphrase is offered for a missing mix exactly when every policy allows one" (seed: u64) {
  var rng = random.new(seed)
  configs = ["a", "b", "c"][..1 + rng.below(3)].map(name => draw_config(edit rng, name))
  real = Checker.new(configs)
  for _ in 0..8 {
    password = typed(draw_text(edit rng, drawn_characters, 1, 6).char_list()) else continue
    for at, judged in real.check(password).verdicts {
      rules = configs[at].characters
      is_offered = missed(rules, password.char_list()).any(rule => rule != :not_allowed)
        and rules.passphrase_length is some(length)
        and configs.all(each_config => length <= each_config.max_length)
      expect judged.advice.any(tip => tip is :use_passphrase(_)) == is_offered
    }
  }
}

test "policies clash exactly when the model finds no password, and it blames the same ones" (
  seed: u64,
) {
  set_time_limit(120s)
  var rng = random.new(seed)
  for count in [1, 1, 1, 1, 2, 2, 3, 4] {
    configs = ["a", "b", "c", "d"][..count].map(name => draw_config(edit rng, name))
    real = Checker.new(configs)
    if some_password(configs) is some(password) {
      expect real.conflicts() == []
      expect real.check(password).is_accepted()
    } else {
      expect real.conflicts() == [:characters(to_blame(configs))]
    }
  }
}
