import server/scenarios { run_command }
import ./helpers { as_text }
import ./main { scored, with_tool }
import ./patterns { pieces }
import ./policy { shop }

fn spelled(detail: Str) -> List<Text> { spellings(detail).map(spelling => as_text(spelling)) }

expect spelled("José O. Núñez") == ["jose", "nunez", "joseonunez", "jose o. nunez"]

expect Set.of(spelled("ann1990@x.org"))
  == Set<Text>.of(["ann", "1990", "ann1990", "org", "ann1990xorg", "ann1990@x.org"])

expect spelled(" Li Wu ") == ["liwu", "li wu"]
expect spelled(each("", " ")) == []

test "every run of three or more letters or digits is a spelling" (
  runs: [[u8; 5]; 3],
  sizes: [u8; 3],
) {
  alphabet = "mKéя07".char_list()
  var parts = List<Text>()
  for at, picks in runs {
    parts.push(picks[..sizes[at] % 6].map(pick => "{alphabet[pick % 6]}").join(""))
  }

  found = spellings(parts.join(each("@", " ", "._")))
  for part in parts {
    expect part.char_count() < 3 or found.has(folding.fold(part))
  }
}

test "three or more characters before the first @ count as a detail, and nothing else is added" (
  picks: [u8; 5],
  size: u8,
) {
  pieces = ["j", "Ö", "7", ".", "_", " ", "17.5.83"]
  name = "{pieces[picks[0] % 3]}" + picks[1..1 + size % 5].map(pick => pieces[pick % 7]).join("")
  rest = each("@post.example", "@x@y", "＠post", "@")
  address = name + rest

  // A # separates parts as an @ does, and means nothing more.
  otherwise = spellings(address.replace("＠", "#").replace("@", "#"))
    .map(spelling => spelling.map(character => if character == '#' { '@' } else { character }))
  added: List<List<Char>> = if name.char_count() >= 3 { spellings(name) } else { [] }
  expect Set.of(spellings(address)) == Set.of(otherwise + added)
}

expect dates_in(["17.05.1983@post.example"]) == dates_in(["17.05.1983"])

test "the user's own details are found, even in disguise" {
  user: List<Text> = ["Marta Nowak", "mn77@post.example", "1983-05-17"]
  expect pieces("M@RT4#n0wak", user) == "detail:M@RT4 # detail:n0wak"
  expect pieces("martanowak", user) == "detail:martanowak"
  expect pieces("mn77@post.example", user) == "detail:mn77@post.example"
  expect pieces("5/17/83", user) == "detail:5/17/83"
  expect pieces("5/18/83", user) == "date:5/18/83"
}

test "a user name that mixes letters and digits is found" {
  expect pieces("mk77xq42", ["mk77xq42@post.example"]) == "detail:mk77xq42"
}

test "a short name in an e-mail address is one of the user's details" with scenarios {
  with_tool(() => {
    for password in ["jo.li#x7", "joli#x7"] {
      expect scored(password, "shop.json -d jo.li@post.example").ends_with("total 11\n")
    }

    expect run_command("check shop.json -d jo.li@post.example", input: "jo.li#x7").exit_code == 1
    expect scored("jo#x7", "shop.json -d jo@post.example").ends_with("total 15\n")
  })
}

test "a date of birth is known in wide digits, or with marks for the direction of text" {
  birthday = each("１９８３－０５－１７", "17\u{200f}/5\u{200f}/1983", "\u{200e} 17.05.1983")
  expect pieces("170583", [birthday]) == "detail:170583"
}

test "a postcode that can be read as a date stands for that date" with scenarios {
  with_tool(() => {
    expect scored("2010-09-02") == "1-10 date 12\ntotal 12\n"
    expect scored("2010-09-02", "shop.json -d 90210") == "1-10 detail 2\ntotal 2\n"
  })
}

test "a password that's good for one user is too predictable for another" {
  expect shop().judge("MartaNowak1983").is_accepted()
  expect shop().judge("MartaNowak1983", ["Marta Nowak"]).unmet == [:too_predictable(:fair)]
}
