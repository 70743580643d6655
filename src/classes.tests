import ./helpers { all_characters }

fn classes_of(character: Char) -> List<CharacterClass> {
  CharacterClass.all.filter(class => class.has(character))
}

expect classes_of(each('a', 'ß', 'я')) == [:lower, :letter]
expect classes_of(each('A', 'Ñ', 'ǅ')) == [:upper, :letter]
expect classes_of(each('猫', 'ª', 'ʰ')) == [:letter]
expect classes_of(each('7', '٤', '７')) == [:digit]
expect classes_of(each('#', '_', '€', '´', '😀', 'Ⓐ')) == [:symbol]
expect classes_of(each(' ', '\u{a0}', '\t', '²', 'Ⅷ', '\u{301}', '\u{93e}')) == []

// A zero-width space, the tatweel with and without a vowel, and a Hangul filler.
expect classes_of(each('\u{200b}', '\u{640}', '\u{fe77}', '\u{3164}')) == []

test "every character in Unicode is in the classes that its category gives" {
  set_time_limit(120s)
  for character in all_characters() {
    label = unicode.category(character).label
    var expected = List<CharacterClass>()
    if label == "Ll" { expected.push(:lower) }
    if label == "Lu" or label == "Lt" { expected.push(:upper) }
    if label.starts_with("L") { expected.push(:letter) }
    if label == "Nd" { expected.push(:digit) }
    if label.starts_with("P") or label.starts_with("S") { expected.push(:symbol) }
    if not expected.is_empty() and folding.fold("{character}").is_empty() { expected.clear() }
    expect (Int(character), classes_of(character)) == (Int(character), expected)
  }
}
