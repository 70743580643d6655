// Which passwords are banned. disguises.tests tries the same rules on drawn words.
import unicode
import server/scenarios { run_command, write_file }
import ./config { Config, WordList }
import ./main { failure, outcome, scored, with_tool, write_policy }
import ./policy { Policy, shop }

const banned_line = "  - It is banned, or has a banned part."

test "a banned password is banned in any disguise" {
  password = each("password", "PASSWORD", "P@$5w0rd", "pässword", "STRASSE", "5tr4ß3", "LetMeIn")
  expect shop().judge(password).unmet.has(:banned)
}

test "only a list that says so bans its words inside a longer password" {
  expect not shop().is_banned("my password")
  expect shop().is_banned(each("acme", "4CM3 rocks", "we love @cme", "xAcmEx"))
  expect not shop().is_banned(each("", "acm", "ac me"))
}

test "any mix of substitutions and changes of case stays banned" (
  choices: [u8; 8],
  is_upper: Bool,
) {
  var disguised = ""
  for at, options in ["pP", "aA@4", "sS$5", "sS$5", "wW", "oO0", "rR", "dD"] {
    disguised.push_char(options.char_list()[Int(choices[at]) % options.size])
  }

  expect shop().is_banned(if is_upper { unicode.upper(disguised) } else { disguised })
}

test "look-alikes chain, so a ban can catch another word" with scenarios {
  with_tool(() => {
    list = `"banned": [{"words": ["fail"], "scope": "anywhere"}]`
    write_policy(list + `, "look_alikes": ["i1", "l1"]`)
    expect outcome("plum waterfall owls") == ["p: refused (strong)", banned_line]

    write_policy(list + `, "look_alikes": ["i1"]`)
    expect outcome("plum waterfall owls") == ["p: accepted (strong)"]
  })
}

test "a ban can end partway through a character" with scenarios {
  with_tool(() => {
    write_policy(`"banned": [{"words": ["사과"], "scope": "anywhere"}]`)
    expect outcome("plum 사관학교 owls") == ["p: refused (good)", banned_line]
    expect outcome("plum 사고학교 owls") == ["p: accepted (good)"]
  })
}

test "a lone accent is a space in a word, and an apostrophe isn't" with scenarios {
  with_tool(() => {
    write_policy(`"banned": [{"words": ["correct horse"]}]`)
    expect scored("correct\u{b4}horse", "p.json") == "1-13 word 10\ntotal 10\n"
    expect outcome("correct\u{b4}horse")
      == ["p: refused (weak)", banned_line, "  - It is too easy to guess: it has to rate as fair."]
    expect outcome("correct'horse") == ["p: accepted (good)"]
  })
}

test "an accent doesn't lift a ban, whichever block of Unicode it's from" with scenarios {
  with_tool(() => {
    mark = each("\u{304}", "\u{1dc4}", "\u{1ab0}", "\u{483}", "\u{20d7}", "\u{fe20}")
    expect outcome("plum va{mark}ult 9 owls", "bank.json") == ["bank: refused (good)", banned_line]
  })
}

fn write_policy_with_marks(look_alikes: Str = "") {
  write_file(
    "marks.json",
    """
      \{"name": "marks", "min_length": 1, "max_length": 64, "look_alikes": ["{look_alikes}"],
       "banned": [\{"words": ["محمد", "احمد", "שלום", "काम"]}]}
      """,
  )
}

test "an Arabic or Hebrew vowel doesn't lift a ban, but another script's is part of a word"
    with scenarios {
  with_tool(() => {
    write_policy_with_marks()
    for password in ["مُحَمَّد", "محـــمد", "أحمد", "שָׁלוֹם"] {
      expect run_command("check marks.json", input: password).stdout.contains("It is banned")
      expect run_command("score marks.json", input: password).stdout.ends_with("total 10\n")
    }

    expect not run_command("check marks.json", input: "कम").stdout.contains("It is banned")
    expect run_command("score marks.json", input: "कम").stdout.ends_with("total 6\n")
  })
}

test "an extended Arabic vowel doesn't lift a ban, but a Devanagari one makes another word"
    with scenarios {
  with_tool(() => {
    write_policy(`"banned": [{"words": ["مرحبا", "कि"], "scope": "anywhere"}]`)
    expect outcome("plum مر{each("\u{8f0}", "\u{8e4}")}حبا 9 owls")
      == ["p: refused (good)", banned_line]
    expect outcome("plum का 9 owls") == ["p: accepted (good)"]
  })
}

test "a mark can't be a look-alike, but an accented letter can" with scenarios {
  with_tool(() => {
    write_policy_with_marks(look_alikes: "\u{e48}\u{e49}")
    expect run_command("conflicts marks.json")
      == failure(`marks.json: "look_alikes[0]": can't have a mark as a look-alike of its own`)

    write_policy_with_marks(look_alikes: each("x\u{e9}", "xe\u{301}"))
    expect run_command("conflicts marks.json").exit_code == 0
  })
}

fn banning(word: Str, look_alikes: Str = "", scope: config.Scope = :whole) -> Policy {
  Policy.new(Config {
    ..shop().config,
    banned: [WordList { words: [word], scope }],
    look_alikes: [look_alikes],
  })
}

test "a ban survives a swap of a letter that NFC joins to one of its marks" {
  // Ahmad, in Arabic, whose alef has a hamza and a vowel. The kana's marks aren't ignored.
  (letter, rest) =
    each(("\u{627}", "\u{654}\u{64e}\u{62d}\u{645}\u{62f}"), ("か", "\u{3099}\u{93c}さな"))
  marked = banning("{letter}{rest}", look_alikes: each("{letter}1", "1{letter}"))
  password = each("{letter}{rest}", "1{rest}")
  expect marked.is_banned(password)
  expect marked.score(password)?.bits == 10
}

test "a ban survives a change of case that turns a mark into a letter" {
  word = each("x\u{345}\u{5b0}", "x\u{345}\u{e38}")
  expect banning(word).is_banned(unicode.upper(word))
}

test "a mark after a word doesn't hide it" {
  expect banning("\u{62d}\u{628}\u{651}", scope: :anywhere)
    .is_banned("\u{62d}\u{628}\u{651}\u{64f}")
  expect banning("กป\u{e48}", scope: :anywhere).is_banned("กป\u{e48}\u{e38}")
}

test "a mark that's typed before the last mark of a word doesn't hide it" {
  arabic = banning("\u{642}\u{631}\u{623}", scope: :anywhere)
  expect arabic.is_banned("\u{642}\u{631}\u{627}\u{64e}\u{654}")
  expect banning("たが", scope: :anywhere).is_banned("たか\u{93c}\u{3099}")
}

test "a letter's look-alike doesn't stop its marks from being typed in another order" {
  arabic = banning("\u{623}\u{64e}\u{62d}", look_alikes: each("\u{627}1", "1\u{627}"))
  expect arabic.is_banned("\u{627}\u{64e}\u{654}\u{62d}")
  expect banning("が\u{93c}さ", look_alikes: each("か1", "1か")).is_banned("か\u{93c}\u{3099}さ")
}

test "the marks on a letter can be listed in one order and typed in another" {
  orders = ["กป\u{e48}\u{e38}", "กป\u{e38}\u{e48}"]
  thai = banning(orders[each(0..2)])
  password = orders[each(0..2)]
  expect thai.is_banned(password)
  expect thai.score(password)?.bits == 10
  expect not thai.is_banned("ก\u{e38}ป\u{e48}")
}

test "a letter's marks can be in either order when NFC joins one to the letter's look-alike" {
  // A hamza joins the Arabic yeh, and not the dotless one that's often typed in its place.
  arabic = banning("\u{634}\u{649}\u{64e}\u{654}", each("\u{64a}\u{649}", "\u{649}\u{64a}"))
  expect arabic.is_banned("\u{634}\u{649}\u{654}\u{64e}")

  // In the same way, a dakuten joins the kana カ and not the kanji 力.
  expect banning("さ力\u{93c}\u{3099}", each("カ力", "力カ")).is_banned("さ力\u{3099}\u{93c}")
}

test "an invisible character between a listed word's marks doesn't fix their order" {
  expect banning("\u{5dc}\u{5b7}\u{34f}\u{5b4}\u{5dd}").is_banned("\u{5dc}\u{5b4}\u{5b7}\u{5dd}")
  expect banning("ป\u{e48}\u{34f}\u{e38}ก").is_banned("ป\u{e38}\u{e48}ก")
}
