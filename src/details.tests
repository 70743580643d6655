fn spelled(detail: Str) -> List<Text> {
  spellings(detail).map(spelling => spelling.map(character => "{character}").join(""))
}

expect spelled("José O. Núñez") == ["jose", "nunez", "joseonunez", "jose o. nunez"]
expect spelled("ann1990@x.org") == ["ann", "1990", "ann1990", "org", "ann1990xorg", "ann1990@x.org"]
expect spelled(" Li Wu ") == ["liwu", "li wu"]
expect spelled(each("", " ")) == []

test "every run of three or more letters or digits is a spelling" (
  runs: [[u8; 5]; 3],
  sizes: [u8; 3],
) {
  alphabet = "mKéя07".char_list()
  var parts = List<Text>()
  for at, picks in runs {
    parts.push(picks[..sizes[at] % 6].map(pick => "{alphabet[pick % 6]}").join(""))
  }

  found = spellings(parts.join(each("@", " ", "._")))
  for part in parts {
    expect part.char_count() < 3 or found.has(folding.fold(part))
  }
}
