// Draws a policy's word and look-alikes as well as the disguise.
import sim
import unicode
import ./config { Config, Scope, WordList }
import ./folding { optional_marks }
import ./helpers { as_text }
import ./keyboard { Row }
import ./policy { Policy }

// Each of these can be a look-alike.
const singles = "aAé@ıİςΣ\u{212a}Ｋ1.か\u{627}".char_list()

// These can't, but they're part of a word. NFC joins or reorders them.
const word_marks = "\u{93c}\u{e38}\u{3099}\u{345}".char_list()

// These fold to several characters, or to none.
const others = "ßﬁ가\u{301}\u{200b}\u{654}\u{64e}\u{5bc}".char_list()

type Picks = List<u8> where it.size <= 6

fn spell(picks: [u8], alphabet: [Char]) -> Text {
  picks.map(pick => "{alphabet[Int(pick) % alphabet.size]}").join("")
}

fn disguise(password: Str, groups: [config.LookAlikeGroup]) -> Text {
  var disguised = ""
  for character in password.chars {
    var options: List<Char> = [character]
    for group in groups {
      if group.char_list().has(character) { options.extend(group.char_list()) }
    }

    swapped = "{options[Sim.below(options.size)]}"
    disguised.add([unicode.upper(swapped), unicode.lower(swapped), swapped][Sim.below(3)])
  }

  disguised
}

test "one disguise after another changes no ban" (
  first: [u8; 3],
  rest: Picks,
  drawn_groups: [[u8; 3]; 4],
  before: Picks,
  after: Picks,
  scope: Scope,
) {
  alphabet = singles + word_marks + others
  word = spell(first, singles + word_marks) + spell(rest, alphabet)
  var groups = List<config.LookAlikeGroup>()
  for picks in drawn_groups { groups.push(spell(picks, singles)) }

  drawn = Policy.new(Config {
    name: "drawn",
    min_length: 1,
    max_length: 8,
    banned: [WordList { words: [word], scope }],
    look_alikes: groups,
  })

  expect drawn.is_banned(disguise(disguise(word, groups), groups))

  longer = spell(before, alphabet) + word + spell(after, alphabet)
  expect scope == :whole or drawn.is_banned(longer)
  expect drawn.is_banned(disguise(disguise(longer, groups), groups)) == drawn.is_banned(longer)
}

// NFC joins a hamza to the first two, a nukta to न and a dakuten to the last.
const letters = "\u{627}\u{64a}\u{649}\u{5d1}1xनか".char_list()

// Each has its own combining class, so Unicode counts any order of them as the same text.
const marks = "\u{654}\u{64e}\u{651}\u{5bc}\u{3099}\u{93c}\u{e38}\u{e48}".char_list()

data MarkedLetter { letter: u8, has_mark: [Bool; 8] }

// The marks come in any order, and some have an invisible character before them.
fn type_out(word: [MarkedLetter]) -> Text {
  var typed = ""
  for marked in word {
    typed.add(spell([marked.letter], letters))
    var left = List<Char>()
    for at, mark in marks {
      if marked.has_mark[at] { left.push(mark) }
    }

    while not left.is_empty() {
      if Sim.below(8) == 0 { typed.push_char('\u{34f}') }
      typed.push_char(left.remove(Sim.below(left.size)))
    }
  }

  typed
}

test "a word is banned with its marks in any order, whatever its letters look like" (
  word: [MarkedLetter; 2],
  drawn_groups: [[u8; 2]; 2],
  scope: Scope,
) {
  var groups = List<config.LookAlikeGroup>()
  for picks in drawn_groups { groups.push(spell(picks, letters)) }
  drawn = Policy.new(Config {
    name: "drawn",
    min_length: 1,
    max_length: 8,
    banned: [WordList { words: [type_out(word)], scope }],
    look_alikes: groups,
  })

  padding = if scope == :whole { "" } else { "z" }
  expect drawn.is_banned(padding + disguise(type_out(word), groups) + padding)
}

// Hebrew's and Arabic's nonspacing marks, and the tatweel, from Unicode's charts.
const vowel_ranges: List<(u32, u32)> = [
  (0x591, 0x5bd),
  (0x5bf, 0x5bf),
  (0x5c1, 0x5c2),
  (0x5c4, 0x5c5),
  (0x5c7, 0x5c7),
  (0x610, 0x61a),
  (0x640, 0x640),
  (0x64b, 0x65f),
  (0x670, 0x670),
  (0x6d6, 0x6dc),
  (0x6df, 0x6e4),
  (0x6e7, 0x6e8),
  (0x6ea, 0x6ed),
  (0x897, 0x89f),
  (0x8ca, 0x8e1),
  (0x8e3, 0x8ff),
  (0xfb1e, 0xfb1e),
  (0x10efa, 0x10eff),
]

fn with_any_vowels(word: Str) -> Text {
  var written = ""
  for letter in word.chars {
    written.push_char(letter)
    for _ in 0..Sim.below(3) {
      (first, last) = vowel_ranges[Sim.below(vowel_ranges.size)]
      code = first + u32(Sim.below(last - first + 1))
      written.push_char(Char.of(code) else panic("the ranges have only characters"))
    }
  }

  if Sim.below(2) == 0 { unicode.nfc(written) } else { written }
}

test "a word is banned with or without its vowels, and vowels ban no other word" (
  picks: [u8; 3],
  other_picks: [u8; 3],
  drawn_groups: [[u8; 2]; 2],
  scope: Scope,
) {
  alphabet = "اويىحשבx1".char_list()
  word = spell(picks, alphabet)
  other = spell(other_picks, alphabet)
  var groups = List<config.LookAlikeGroup>()
  for members in drawn_groups { groups.push(spell(members, alphabet)) }
  drawn = Policy.new(Config {
    name: "drawn",
    min_length: 1,
    max_length: 64,
    banned: [WordList { words: [with_any_vowels(word)], scope, cost: 1 }],
    look_alikes: groups,
  })

  password = with_any_vowels(disguise(word, groups))
  expect drawn.is_banned(password)
  expect drawn.score(password)?.bits == 1
  expect drawn.is_banned(with_any_vowels(other)) == drawn.is_banned(other)
}

// Each row has spellings that differ only in case, width or how they're put together.
const variants: List<List<Text>> = [
  ["ß", "SS", "ẞ"],
  ["ﬃ", "FFI", "fﬁ"],
  ["ガ", "ｶﾞ"],
  ["ᾳ", "ΑΙ"],
  ["각", "ᄀ\u{200b}ᅡᆨ"],
  ["x", "Ｘ", "x\u{200b}"],
  ["\u{fdfa}"],
]

fn spell_some_way(picks: [u8]) -> Text {
  picks
    .map(pick => {
      row = variants[Int(pick) % variants.size]
      row[Sim.below(row.size)]
    })
    .join("")
}

test "a copy costs no more than a repeat, however it's spelled" (first: [u8; 3], rest: Picks) {
  plain = Policy.new(Config { name: "plain", min_length: 1, max_length: 128 })
  picks = concat([first, rest])
  original = spell_some_way(picks) + "%"
  alone = plain.score(original) else panic("the password is too long")
  doubled = plain.score(original + spell_some_way(picks)) else panic("the password is too long")
  expect doubled.bits <= alone.bits + plain.config.costs.repeat
}

// The character in another width or script, if it has one.
fn in_any_form(character: Char) -> Char {
  code = Int(character)
  var codes: List<Int> = [code]
  if character is '!'..='~' { codes.push(code + 0xfee0) }
  if unicode.digit_value(character) is some(value) {
    for zero in [0x30, 0x660, 0x6f0, 0x966, 0xe50, 0x1e950] { codes.push(zero + value) }
  }

  Char.of(u32(codes[Sim.below(codes.size)])) else panic("each code is a character's")
}

// Changes the form of any character, and puts accents and invisible characters between them.
fn hide(pattern: Str) -> Text {
  common = "\u{301}\u{304}\u{308}\u{323}\u{328}\u{5b8}\u{640}\u{64e}\u{655}\u{200b}\u{ad}"
  extras = "{common}\u{483}\u{8f0}\u{1dc4}\u{20d2}\u{20e3}".char_list()
  var hidden = ""
  for at, character in pattern.char_list() {
    for _ in 0..if at == 0 { 0 } else { Sim.below(3) } {
      hidden.push_char(extras[Sim.below(extras.size)])
    }

    hidden.push_char(in_any_form(character))
  }

  hidden
}

test "a disguise adds nothing to the cost of a date, a sequence or a keyboard run" (
  from: u8,
  size: u8,
) {
  rows = ["asdfghjklöä#", "ёйцукенгшщзх", "ئءؤرلاىةوزظ", "۱۲۳ضصث۴۵۶قف"]
  drawn = Policy.new(Config {
    name: "drawn",
    min_length: 1,
    max_length: 64,
    keyboard: rows.map(keys => Row { keys }),
  })

  length = 3 + Int(size) % 4
  start = Int(from) % 5
  var patterns: List<(Text, Int)> = [
    ("{1900 + Int(from) % 200}", 6),
    ("17.5.83", 2),
    ("2031-07-{10 + start}", 12),
  ]
  for row in rows { patterns.push((stretch(row, start, length), 4 + length)) }
  for order in ["klmnopqrst", "9876543210", "жзийклмноп", "éèçæåäãâáà"] {
    patterns.push((stretch(order, start, length), 6))
  }

  for (pattern, cost) in patterns {
    score = drawn.score(hide(pattern), ["1983-05-17"]) else panic("the password is too long")
    expect score.bits <= cost
  }
}

fn stretch(text: Str, start: Int, length: Int) -> Text {
  as_text(text.char_list()[start..start + length])
}

test "no optional mark lifts a ban or adds to a pattern's cost, wherever it is inside" {
  set_time_limit(120s)
  marked = Policy.new(Config {
    name: "marked",
    min_length: 1,
    max_length: 64,
    banned: [WordList { words: ["vault", "مرحبا", "たが"], scope: each(Scope.all), cost: 2 }],
    keyboard: [Row { keys: "asdfghjklöä" }],
  })

  (plain, cost) = each(
    ("vault", 2),
    ("مرحبا", 2),
    ("たか\u{3099}", 2),
    ("Marta", 2),
    ("17-05-1983", 12),
    ("2027", 6),
    ("stuv", 6),
    ("klo\u{308}ä", 8),
  )

  for mark in optional_marks() {
    for at in 1..plain.char_count() {
      password = "{stretch(plain, 0, at)}{mark}{stretch(plain, at, plain.char_count() - at)}"
      expect (password, marked.is_banned(password)) == (password, marked.is_banned(plain))
      expect (password, marked.score(password, ["Marta"])?.bits) == (password, cost)
    }
  }
}

test "an optional mark counts toward the length" {
  exact = Policy.new(Config { name: "exact", min_length: 2, max_length: 2, min_band: :weak })
  for mark in optional_marks() {
    expect exact.judge("7{mark}").is_accepted() == (mark != '\u{344}')  // That one is two marks.
  }
}
