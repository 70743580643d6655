import ./bands { Bands }
import ./config { Costs, WordList }

fn limits(name: Str, min_length: Int, max_length: Int) -> Config {
  Config { name, min_length, max_length }
}

pub fn conflict_messages(configs: [Config]) -> List<Text> {
  Checker.new(configs).conflicts().map(conflict => conflict.message())
}

expect Checker.new([]) fails :no_policies
expect Checker.new([limits("a", 8, 9), limits("a", 8, 10)]) fails :repeated_name("a")

test "every policy has to accept, and the weakest band is the report's" {
  bank = Config {
    ..limits("bank", 8, 64),
    banned: [WordList { words: ["vault"], scope: :anywhere }],
  }

  checker = Checker.new([limits("shop", 8, 13), bank])
  report = checker.check("vault#8k2%xm")
  expect report.verdicts.map(judged => (judged.policy, judged.band, judged.unmet))
    == [("shop", :good, []), ("bank", :fair, [:banned])]
  expect not report.is_accepted() and report.band() == :fair

  expect checker.check("fault#8k2%xm").is_accepted()
  expect checker.check("fault#8k2%xm_j7w").band() == :strong
  expect checker.check("x".repeat(65)).band() is none
}

test "lengths conflict only when they don't overlap" {
  expect conflict_messages([limits("old", 6, 12), limits("new", 12, 64)]) == []
  expect conflict_messages([limits("old", 6, 12), limits("new", 13, 64)])
    == ["new needs at least 13 characters, but old allows at most 12 characters."]
}

test "a strength conflicts with a length that's too short to reach it" {
  strict = Config { ..limits("new", 8, 64), min_band: :strong }
  expect conflict_messages([strict, limits("old", 6, 16)]) == []
  expect conflict_messages([strict, limits("old", 6, 15)])
    == ["new needs a score of 48, which is out of reach when old allows at most 15 characters."]
}

test "a policy can contradict itself, and a report says so" {
  expect Checker.new([limits("odd", 10, 9)]).check("zq8x#mw2v").explain() == """
    odd: refused (fair)
      - It needs at least 10 characters.
    Conflict: odd needs at least 10 characters, but odd allows at most 9 characters.

    """
}

type Small = Int where 1 <= it <= 12

data Sketch { min_length: Small, max_length: Small, min_bits: Small, character_cost: Small }

test "if no conflict is flagged, some password is accepted" (
  first: Sketch,
  others: [Sketch; 2],
  count: u8,
) {
  var configs = List<Config>()
  for index, sketch in [first, others[0], others[1]][..1 + count % 3] {
    configs.push(Config {
      ..limits("policy {index}", sketch.min_length, sketch.max_length),
      bands: Bands { fair: sketch.min_bits * 3 - 1 },
      costs: Costs { character: sketch.character_cost - 1 },
    })
  }

  // These characters make no pattern.
  longest = configs.map(each_config => each_config.max_length).min() else panic("no policies")
  report = Checker.new(configs).check("猫犬鳥魚馬牛羊虎龍蛇猿鶏".first_bytes(3 * longest))
  expect report.is_accepted() == report.conflicts.is_empty()
}
