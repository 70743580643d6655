// Which pieces a password is scored as. details.tests has those that come from the user's details.
import server/scenarios { run_command }
import ./config { Config, Costs, WordList }
import ./folding
import ./helpers { as_text }
import ./keyboard { Row }
import ./main { scored, with_tool }
import ./policy { Policy, match_count, shop }
import ./scoring { Kind }

// Shows the pieces as in "word:dragon x", where x is a lone character.
pub fn pieces(password: Str, user_details: [Text] = []) -> Text {
  score = shop().score(password, user_details) else panic("the password is too long")
  characters = folding.characters(password)
  score.pieces
    .map(piece => {
      text = as_text(characters[piece.start..piece.end])
      if piece.kind == :character { text } else { "{piece.kind.name}:{text}" }
    })
    .join(" ")
}

test "words are found in disguise, and the cheapest ones are used" {
  expect pieces("xDR4G0Nz") == "x word:DR4G0N z"
  expect pieces("dragonline") == "word:drag word:online"
  expect pieces("#Straße#") == "# word:Straße #"
  expect pieces("") == ""
}

test "a word between invisible characters doesn't need a match for every pair of them" {
  padding = "\u{200b}".repeat(100)
  characters = folding.characters("{padding}dragon{padding}")
  expect match_count(characters) <= 5 * characters.size
}

test "repeats are found, even apart or in disguise" {
  expect pieces("aaaaaaaaaaaa") == "a repeat:aaaaaaaaaaa"
  expect pieces("xkxkxkx") == "x k repeat:xkxkx"
  expect pieces("xkxk") == "x k repeat:xk"
  expect pieces("xk%xk") == "x k % x k"
  expect pieces("xka%XK@") == "x k a % repeat:XK@"
  expect pieces("dragondragon") == "word:dragon repeat:dragon"
}

test "an invisible character or a loose accent doesn't hide a repeat" {
  expect pieces("xkqm%xk\u{200b}qm") == "x k q m % repeat:xk\u{200b}qm"
  expect pieces("xk\u{200b}qm%xkqm") == "x k \u{200b} q m % repeat:xkqm"
  expect pieces("xké%xk3\u{301}") == "x k é % repeat:xk3\u{301}"
  expect pieces("xk\u{200b}xk") == "x k \u{200b} repeat:xk"
  expect shop().score("\u{200b}".repeat(20))?.bits == 3 + 3
}

test "a repeat is found when its case or width gives it more characters, or fewer" {
  expect pieces("maßeMASSE") == "m a ß e repeat:MASSE"
  expect pieces("MXSSEmxße") == "M keyboard_run:XSSE repeat:mxße"
  expect pieces("ガズボｶﾞｽﾞﾎﾞ") == "ガ ズ ボ repeat:ｶﾞｽﾞﾎﾞ"
}

test "many different characters after an ß aren't a repeat" with scenarios {
  with_tool(() => {
    var password = "ß"
    for code in 0x4e00..=0x4e9c by 2 {
      password.push_char(Char.of(u32(code)) else panic("it's a character"))
    }

    pieces = scored(password, "bank.json")
    expect pieces.count("character") == 80 and pieces.ends_with("total 240\n")
  })
}

test "keyboard runs may turn, and may use Shift" {
  expect pieces("qwerty") == "keyboard_run:qwerty"
  expect pieces("1q2w3e4r") == "keyboard_run:1q2w3e4r"
  expect pieces("ZAQ!m") == "keyboard_run:ZAQ! m"
  expect pieces("qwm") == "q w m"
  expect shop().score("qwerty")?.bits == 4 + 6
}

test "a run gives way to a word that begins inside it" {
  expect pieces("qwedragon") == "keyboard_run:qwe word:dragon"
}

test "a run is only a run on the policy's own layout" {
  azerty = Policy.new(Config { ..shop().config, keyboard: [Row { keys: "azertyuiop" }] })
  expect azerty.score("aze")?.bits == 4 + 3
  expect shop().score("aze")?.bits == 3 * 3
  expect azerty.score("qsd")?.bits == 3 * 3
}

test "width and accents don't hide a run, and look-alikes don't make one" with scenarios {
  with_tool(() => {
    expect scored("ｑｗｅｒｔｙｕｉｏｐ") == "1-10 keyboard_run 14\ntotal 14\n"
    expect scored("qwértyuíop") == "1-10 keyboard_run 14\ntotal 14\n"
    expect scored("abcdéfghíj") == "1-10 sequence 6\ntotal 6\n"
    expect scored("qw3rtyu10p").ends_with("total 24\n")
  })
}

test "a run through the ö key is found, plain or in disguise" with scenarios {
  with_tool(() => {
    password = each("jklöä", "ｊｋｌöä", "jkl\u{200b}öä", "jḱlȫä", "jklｏ\u{308}ä")
    expect scored(password, "bank.json") == "1-{password.char_count()} keyboard_run 9\ntotal 9\n"

    // An o isn't on the ö key, and one ö can't be on both keys at once.
    expect scored("jkloa", "bank.json").ends_with("total 11\n")
    expect scored("iöä", "bank.json").ends_with("total 9\n")
  })
}

test "invisible characters inside a run cost nothing, and don't count toward its three"
    with scenarios {
  with_tool(() => {
    spread = "q w e r t y".replace(" ", "\u{200b}")
    expect scored(spread) == "1-11 keyboard_run 10\ntotal 10\n"
    expect run_command("check shop.json", input: spread).stdout.contains("It is too easy to guess")
    expect scored("q\u{200b}w").ends_with("total 9\n")
    expect scored("\u{200b}stuvw\u{200b}")
      == "1-1 character 3\n2-6 sequence 6\n7-7 character 3\ntotal 12\n"
  })
}

test "a run that's full of invisible characters doesn't need a match for every pair of its keys" {
  characters = folding.characters("q\u{200b}".repeat(100))
  expect match_count(characters) <= 5 * characters.size
}

test "sequences go up or down, in any case or alphabet" {
  expect pieces("abcDEFgh") == "sequence:abcDEFgh"
  expect pieces("98765") == "sequence:98765"
  expect pieces("абвгд") == "sequence:абвгд"
  expect pieces("yz\{") == "y z \{"
}

test "a sequence follows Unicode's order, and not the alphabet's" with scenarios {
  with_tool(() => {
    expect scored("στυ") == "1-3 sequence 6\ntotal 6\n"
    expect scored("ρστ") == "1-1 character 3\n2-2 character 3\n3-3 character 3\ntotal 9\n"
  })
}

test "dates and years are found" {
  expect pieces("x17.05.1990x") == "x date:17.05.1990 x"
  expect pieces("x170583") == "x date:170583"
  expect pieces("dragon2027") == "word:dragon date:2027"
  expect shop().score("2027")?.bits == 6
  expect shop().score("17.05.1990")?.bits == 12
}

test "every script's digits count as 0 to 9" with scenarios {
  with_tool(() => {
    expect scored("۱۷۰۵۱۹۸۳") == "1-8 date 12\ntotal 12\n"
    expect scored("١٧٠٥١٩٨٣", "shop.json -d 1983-05-17") == "1-8 detail 2\ntotal 2\n"
    expect scored("17051983", "shop.json -d ١٩٨٣-٠٥-١٧") == "1-8 detail 2\ntotal 2\n"
    expect run_command("check shop.json", input: "trustno\u{661}").stdout.contains("It is banned")
  })
}

test "an accent from outside the common block doesn't hide a date or a run" with scenarios {
  with_tool(() => {
    (password, piece) =
      each(("17-05\u{1dc4}-1983", "1-11 date"), ("qwe\u{1dc4}rtyui", "1-9 keyboard_run"))
    expect scored(password) == "{piece} 12\ntotal 12\n"

    refusal = run_command("check shop.json", input: password)
    expect refusal.exit_code == 1 and refusal.stdout.contains("It is too easy to guess")
  })
}

test "a tie goes to a detail, a word, a date, a repeat, a sequence and a run, in that order" {
  tied = Policy.new(Config {
    ..shop().config,
    banned: [WordList { words: ["mark", "1987"] }],
    costs: Costs {
      detail: 2,
      word: 2,
      year: 2,
      repeat: 2,
      sequence: 2,
      keyboard_run: 2,
      keyboard_key: 0,
    },
  })

  (password, last_kind) = each(
    ("mark", Kind.detail),
    ("1987", Kind.word),
    ("2027%2027", Kind.date),
    ("stu%stu", Kind.repeat),
    ("fgh", Kind.sequence),
  )

  score = tied.score(password, ["Mark"]) else panic("the password is too long")
  expect score.pieces.last()?.kind == last_kind
}
