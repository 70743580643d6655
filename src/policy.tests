import unicode
import ./config { WordList }

fn shop() -> Policy {
  Policy.new(Config {
    name: "shop",
    min_length: 8,
    max_length: 20,
    banned: [
      WordList { words: ["password", "Straße", "l3tm3!n"] },
      WordList { words: ["acme"], scope: :anywhere },
    ],
    look_alikes: ["a@4", "e3", "i1!", "l1|", "o0", "S$5"],
  })
}

test "the length limits are inclusive, and count characters and not bytes" {
  expect shop().judge("zqé8x#m").unmet == [:too_short(8)]
  expect shop().judge("zqe\u{301}8x#m").unmet == [:too_short(8)]
  expect shop().judge("zqé8x#mw").unmet == []
  expect shop().judge("zqé8x#mw2v猫h%t7b_n;ü").unmet == []
  expect shop().judge("zqé8x#mw2v猫h%t7b_n;üc").unmet == [:too_long(20)]
}

test "a banned password is banned in any disguise" {
  password = each("password", "PASSWORD", "P@$5w0rd", "pässword", "STRASSE", "5tr4ß3", "LetMeIn")
  expect shop().judge(password).unmet.has(:banned)
}

test "only a list that says so bans its words inside a longer password" {
  expect not shop().is_banned("my password")
  expect shop().is_banned(each("acme", "4CM3 rocks", "we love @cme", "xAcmEx"))
  expect not shop().is_banned(each("", "acm", "ac me"))
}

test "any mix of substitutions and changes of case stays banned" (
  choices: [u8; 8],
  is_upper: Bool,
) {
  var disguised = ""
  for at, options in ["pP", "aA@4", "sS$5", "sS$5", "wW", "oO0", "rR", "dD"] {
    disguised.push_char(options.char_list()[Int(choices[at]) % options.size])
  }

  expect shop().is_banned(if is_upper { unicode.upper(disguised) } else { disguised })
}
