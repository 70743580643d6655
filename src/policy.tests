import ./config { WordList }

pub fn shop() -> Policy {
  Policy.new(Config {
    name: "shop",
    min_length: 8,
    max_length: 20,
    banned: [
      WordList { words: ["password", "Straße", "l3tm3!n"] },
      WordList { words: ["acme"], scope: :anywhere },
      WordList { words: ["dragon", "drag", "online", "acme"], cost: 8 },
    ],
    look_alikes: ["a@4", "e3", "i1!", "l1|", "o0", "S$5"],
  })
}

test "the length limits are inclusive, and count characters and not bytes" {
  expect shop().judge("zqé8x#m").unmet == [:too_short(8), :too_predictable(:fair)]
  expect shop().judge("zqe\u{301}8x#m").unmet == [:too_short(8), :too_predictable(:fair)]
  expect shop().judge("zqé8x#mw").unmet == []
  expect shop().judge("zqé8x#mw2v猫h%t7b_n;ü").unmet == []
  expect shop().judge("zqé8x#mw2v猫h%t7b_n;üc").unmet == [:too_long(20)]
}

// How many matches the scoring has to choose among.
pub fn match_count(characters: [Char]) -> Int {
  found = shop().finder().find(characters, [])
  (found.among_all + found.among_visible).sum(here => here.size)
}

test "the band comes from the score, and has to reach the policy's" {
  expect shop().judge("dragon#password") == Verdict {
    policy: "shop",
    band: :weak,
    unmet: [:too_predictable(:fair)],
    advice: [:avoid_words, :lengthen],
  }

  expect shop().judge("dragon#password%")
    == Verdict { policy: "shop", band: :fair, unmet: [], advice: [:avoid_words, :lengthen] }
}

test "a password that's too long isn't scored, but its ban is still reported" {
  expect shop().judge("acme".repeat(6)) == Verdict {
    policy: "shop",
    band: none,
    unmet: [:too_long(20), :banned],
    advice: [:start_over, :shorten],
  }
}

test "advice names the patterns that lowered the score, in a fixed order" {
  expect shop().judge("qwerty2027marta", ["Marta"]).advice
    == [:avoid_details, :avoid_dates, :avoid_keyboard_runs, :lengthen]
  expect shop().judge("abcdefabcdef").advice == [:avoid_repeats, :avoid_sequences, :lengthen]
}

test "advice never asks for more than the policy's longest password" {
  expect shop().judge("x".repeat(20)).advice == [:avoid_repeats]
}

test "a strong password needs no advice, unless it's refused" {
  expect shop().judge("zqé8x#mw2v猫h%t2027").advice == []
  expect shop().judge("zqé8x#mw2v猫h%tacme").advice == [:start_over, :avoid_words]
}

test "a refusal always comes with advice" (password: Text) {
  judged = shop().judge(password)
  expect judged.is_accepted() or not judged.advice.is_empty()
}

test "different passwords with the same faults get the very same explanation" {
  expect shop().judge(each("password", "P@$5w0rd", "5tr4ß3\u{200b}\u{200b}")).explain() == """
    shop: refused (weak)
      - It is banned, or has a banned part.
      - It is too easy to guess: it has to rate as fair.
      Tip: Start over, since changing case or swapping in look-alikes won't help.
      Tip: Avoid common words, even with look-alike characters.
      Tip: Make it longer.

    """
}
