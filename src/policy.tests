import ./config { WordList }
import ./helpers { as_text }

pub fn shop() -> Policy {
  Policy.new(Config {
    name: "shop",
    min_length: 8,
    max_length: 20,
    banned: [
      WordList { words: ["password", "Straße", "l3tm3!n"] },
      WordList { words: ["acme"], scope: :anywhere },
      WordList { words: ["dragon", "drag", "online", "acme"], cost: 8 },
    ],
    look_alikes: ["a@4", "e3", "i1!", "l1|", "o0", "S$5"],
  })
}

test "the length limits are inclusive, and count characters and not bytes" {
  expect shop().judge("zqé8x#m").unmet == [:too_short(8), :too_predictable(:fair)]
  expect shop().judge("zqe\u{301}8x#m").unmet == [:too_short(8), :too_predictable(:fair)]
  expect shop().judge("zqé8x#mw").unmet == []
  expect shop().judge("zqé8x#mw2v猫h%t7b_n;ü").unmet == []
  expect shop().judge("zqé8x#mw2v猫h%t7b_n;üc").unmet == [:too_long(20)]
}

// Shows the pieces as in "word:dragon x", where x is a lone character.
fn pieces(password: Str, user_details: [Text] = []) -> Text {
  score = shop().score(password, user_details) else panic("the password is too long")
  characters = folding.characters(password)
  score.pieces
    .map(piece => {
      text = as_text(characters[piece.start..piece.end])
      if piece.kind == :character { text } else { "{piece.kind.name}:{text}" }
    })
    .join(" ")
}

test "words are found in disguise, and the cheapest ones are used" {
  expect pieces("xDR4G0Nz") == "x word:DR4G0N z"
  expect pieces("dragonline") == "word:drag word:online"
  expect pieces("#Straße#") == "# word:Straße #"
  expect pieces("") == ""
}

fn match_count(characters: [Char]) -> Int {
  found = shop().finder().find(characters, [])
  (found.among_all + found.among_visible).sum(here => here.size)
}

test "a word between invisible characters doesn't need a match for every pair of them" {
  padding = "\u{200b}".repeat(100)
  characters = folding.characters("{padding}dragon{padding}")
  expect match_count(characters) <= 5 * characters.size
}

test "a run that's full of invisible characters doesn't need a match for every pair of its keys" {
  characters = folding.characters("q\u{200b}".repeat(100))
  expect match_count(characters) <= 5 * characters.size
}

test "the band comes from the score, and has to reach the policy's" {
  expect shop().judge("dragon#password") == Verdict {
    policy: "shop",
    band: :weak,
    unmet: [:too_predictable(:fair)],
    advice: [:avoid_words, :lengthen],
  }

  expect shop().judge("dragon#password%")
    == Verdict { policy: "shop", band: :fair, unmet: [], advice: [:avoid_words, :lengthen] }
}

test "a password that's too long isn't scored, but its ban is still reported" {
  expect shop().judge("acme".repeat(6)) == Verdict {
    policy: "shop",
    band: none,
    unmet: [:too_long(20), :banned],
    advice: [:start_over, :shorten],
  }
}

test "repeats are found, even apart or in disguise" {
  expect pieces("aaaaaaaaaaaa") == "a repeat:aaaaaaaaaaa"
  expect pieces("xkxkxkx") == "x k repeat:xkxkx"
  expect pieces("xkxk") == "x k repeat:xk"
  expect pieces("xk%xk") == "x k % x k"
  expect pieces("xka%XK@") == "x k a % repeat:XK@"
  expect pieces("dragondragon") == "word:dragon repeat:dragon"
}

test "an invisible character or a loose accent doesn't hide a repeat" {
  expect pieces("xkqm%xk\u{200b}qm") == "x k q m % repeat:xk\u{200b}qm"
  expect pieces("xk\u{200b}qm%xkqm") == "x k \u{200b} q m % repeat:xkqm"
  expect pieces("xké%xk3\u{301}") == "x k é % repeat:xk3\u{301}"
  expect pieces("xk\u{200b}xk") == "x k \u{200b} repeat:xk"
  expect shop().score("\u{200b}".repeat(20))?.bits == 3 + 3
}

test "a repeat is found when its case or width gives it more characters, or fewer" {
  expect pieces("maßeMASSE") == "m a ß e repeat:MASSE"
  expect pieces("MXSSEmxße") == "M keyboard_run:XSSE repeat:mxße"
  expect pieces("ガズボｶﾞｽﾞﾎﾞ") == "ガ ズ ボ repeat:ｶﾞｽﾞﾎﾞ"
}

test "keyboard runs may turn, and may use Shift" {
  expect pieces("qwerty") == "keyboard_run:qwerty"
  expect pieces("1q2w3e4r") == "keyboard_run:1q2w3e4r"
  expect pieces("ZAQ!m") == "keyboard_run:ZAQ! m"
  expect pieces("qwm") == "q w m"
  expect shop().score("qwerty")?.bits == 4 + 6
}

test "a run gives way to a word that begins inside it" {
  expect pieces("qwedragon") == "keyboard_run:qwe word:dragon"
}

test "a run is only a run on the policy's own layout" {
  azerty = Policy.new(Config { ..shop().config, keyboard: [keyboard.Row { keys: "azertyuiop" }] })
  expect azerty.score("aze")?.bits == 4 + 3
  expect shop().score("aze")?.bits == 3 * 3
  expect azerty.score("qsd")?.bits == 3 * 3
}

test "sequences go up or down, in any case or alphabet" {
  expect pieces("abcDEFgh") == "sequence:abcDEFgh"
  expect pieces("98765") == "sequence:98765"
  expect pieces("абвгд") == "sequence:абвгд"
  expect pieces("yz\{") == "y z \{"
}

test "dates and years are found" {
  expect pieces("x17.05.1990x") == "x date:17.05.1990 x"
  expect pieces("x170583") == "x date:170583"
  expect pieces("dragon2027") == "word:dragon date:2027"
  expect shop().score("2027")?.bits == 6
  expect shop().score("17.05.1990")?.bits == 12
}

test "a tie goes to a detail, a word, a date, a repeat, a sequence and a run, in that order" {
  tied = Policy.new(Config {
    ..shop().config,
    banned: [WordList { words: ["mark", "1987"] }],
    costs: config.Costs {
      detail: 2,
      word: 2,
      year: 2,
      repeat: 2,
      sequence: 2,
      keyboard_run: 2,
      keyboard_key: 0,
    },
  })

  (password, last_kind) = each(
    ("mark", scoring.Kind.detail),
    ("1987", scoring.Kind.word),
    ("2027%2027", scoring.Kind.date),
    ("stu%stu", scoring.Kind.repeat),
    ("fgh", scoring.Kind.sequence),
  )

  score = tied.score(password, ["Mark"]) else panic("the password is too long")
  expect score.pieces.last()?.kind == last_kind
}

test "the user's own details are found, even in disguise" {
  user: List<Text> = ["Marta Nowak", "mn77@post.example", "1983-05-17"]
  expect pieces("M@RT4#n0wak", user) == "detail:M@RT4 # detail:n0wak"
  expect pieces("martanowak", user) == "detail:martanowak"
  expect pieces("mn77@post.example", user) == "detail:mn77@post.example"
  expect pieces("5/17/83", user) == "detail:5/17/83"
  expect pieces("5/18/83", user) == "date:5/18/83"
}

test "a user name that mixes letters and digits is found" {
  expect pieces("mk77xq42", ["mk77xq42@post.example"]) == "detail:mk77xq42"
}

test "a date of birth is known in wide digits, or with marks for the direction of text" {
  birthday = each("１９８３－０５－１７", "17\u{200f}/5\u{200f}/1983", "\u{200e} 17.05.1983")
  expect pieces("170583", [birthday]) == "detail:170583"
}

test "a password that's good for one user is too predictable for another" {
  expect shop().judge("MartaNowak1983").is_accepted()
  expect shop().judge("MartaNowak1983", ["Marta Nowak"]).unmet == [:too_predictable(:fair)]
}

test "advice names the patterns that lowered the score, in a fixed order" {
  expect shop().judge("qwerty2027marta", ["Marta"]).advice
    == [:avoid_details, :avoid_dates, :avoid_keyboard_runs, :lengthen]
  expect shop().judge("abcdefabcdef").advice == [:avoid_repeats, :avoid_sequences, :lengthen]
}

test "advice never asks for more than the policy's longest password" {
  expect shop().judge("x".repeat(20)).advice == [:avoid_repeats]
}

test "a strong password needs no advice, unless it's refused" {
  expect shop().judge("zqé8x#mw2v猫h%t2027").advice == []
  expect shop().judge("zqé8x#mw2v猫h%tacme").advice == [:start_over, :avoid_words]
}

test "a refusal always comes with advice" (password: Text) {
  judged = shop().judge(password)
  expect judged.is_accepted() or not judged.advice.is_empty()
}

test "different passwords with the same faults get the very same explanation" {
  expect shop().judge(each("password", "P@$5w0rd", "5tr4ß3\u{200b}\u{200b}")).explain() == """
    shop: refused (weak)
      - It is banned, or has a banned part.
      - It is too easy to guess: it has to rate as fair.
      Tip: Start over, since changing case or swapping in look-alikes won't help.
      Tip: Avoid common words, even with look-alike characters.
      Tip: Make it longer.

    """
}
