import ./helpers { as_text }

fn spelled(detail: Str) -> List<Text> { spellings(detail).map(spelling => as_text(spelling)) }

expect spelled("José O. Núñez") == ["jose", "nunez", "joseonunez", "jose o. nunez"]

expect Set.of(spelled("ann1990@x.org"))
  == Set<Text>.of(["ann", "1990", "ann1990", "org", "ann1990xorg", "ann1990@x.org"])

expect spelled(" Li Wu ") == ["liwu", "li wu"]
expect spelled(each("", " ")) == []

test "every run of three or more letters or digits is a spelling" (
  runs: [[u8; 5]; 3],
  sizes: [u8; 3],
) {
  alphabet = "mKéя07".char_list()
  var parts = List<Text>()
  for at, picks in runs {
    parts.push(picks[..sizes[at] % 6].map(pick => "{alphabet[pick % 6]}").join(""))
  }

  found = spellings(parts.join(each("@", " ", "._")))
  for part in parts {
    expect part.char_count() < 3 or found.has(folding.fold(part))
  }
}

test "three or more characters before the first @ count as a detail, and nothing else is added" (
  picks: [u8; 5],
  size: u8,
) {
  pieces = ["j", "Ö", "7", ".", "_", " ", "17.5.83"]
  name = "{pieces[picks[0] % 3]}" + picks[1..1 + size % 5].map(pick => pieces[pick % 7]).join("")
  rest = each("@post.example", "@x@y", "＠post", "@")
  address = name + rest

  // A # separates parts as an @ does, and means nothing more.
  otherwise = spellings(address.replace("＠", "#").replace("@", "#"))
    .map(spelling => spelling.map(character => if character == '#' { '@' } else { character }))
  added: List<List<Char>> = if name.char_count() >= 3 { spellings(name) } else { [] }
  expect Set.of(spellings(address)) == Set.of(otherwise + added)
}

expect dates_in(["17.05.1983@post.example"]) == dates_in(["17.05.1983"])
