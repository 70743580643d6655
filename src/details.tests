fn spelled(detail: Str) -> List<Text> {
  spellings(detail).map(spelling => spelling.map(character => "{character}").join(""))
}

expect spelled("José O. Núñez") == ["jose", "nunez", "joseonunez", "jose o. nunez"]
expect spelled("ann1990@x.org") == ["ann", "1990", "org", "ann1990xorg", "ann1990@x.org"]
expect spelled(" Li Wu ") == ["liwu", "li wu"]
expect spelled(each("", " ")) == []
