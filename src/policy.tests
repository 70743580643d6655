import ./config { WordList }

// Tests in other files use this too. It isn't the sample in policies/shop.json.
pub fn shop() -> Policy {
  Policy.new(Config {
    name: "shop",
    min_length: 8,
    max_length: 20,
    banned: [
      WordList { words: ["password", "Straße", "l3tm3!n"] },
      WordList { words: ["acme"], scope: :anywhere },
      WordList { words: ["dragon", "drag", "online", "acme"], cost: 8 },
    ],
    look_alikes: ["a@4", "e3", "i1!", "l1|", "o0", "S$5"],
  })
}

test "the length limits are inclusive, and count characters and not bytes" {
  expect shop().judge("zqé8x#m").unmet == [:too_short(8), :too_predictable(:fair)]
  expect shop().judge("zqe\u{301}8x#m").unmet == [:too_short(8), :too_predictable(:fair)]
  expect shop().judge("zqé8x#mw").unmet == []
  expect shop().judge("zqé8x#mw2v猫h%t7b_n;ü").unmet == []
  expect shop().judge("zqé8x#mw2v猫h%t7b_n;üc").unmet == [:too_long(20)]
}

// How many matches the scoring has to choose among.
pub fn match_count(characters: [Char]) -> Int {
  found = shop().finder().find(characters, [])
  (found.among_all + found.among_visible).sum(here => here.size)
}

test "the band comes from the score, and has to reach the policy's" {
  expect shop().judge("dragon#password") == Verdict {
    policy: "shop",
    band: :weak,
    unmet: [:too_predictable(:fair)],
    advice: [:avoid_words, :lengthen],
  }

  expect shop().judge("dragon#password%")
    == Verdict { policy: "shop", band: :fair, unmet: [], advice: [:avoid_words, :lengthen] }
}

test "a password that's too long isn't scored, but its ban is still reported" {
  expect shop().judge("acme".repeat(6)) == Verdict {
    policy: "shop",
    band: none,
    unmet: [:too_long(20), :banned],
    advice: [:start_over, :shorten],
  }
}
