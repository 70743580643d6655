fn are_alike(groups: [Str], a: Str, b: Str) -> Bool {
  look_alikes = LookAlikes.new(groups.map(group => group.char_list()))
  look_alikes.key(a.char_list()) == look_alikes.key(b.char_list())
}

expect are_alike(["a@4", "s$5"], "pass", "p@5$")
expect not are_alike(["a@4", "s$5"], "pass", "p$@@")
expect not are_alike([], "pass", "p@ss")
expect are_alike(["", "a"], "a", "a")

test "groups that share a character are merged, in any order" {
  groups = each(["i1", "l|", "1l"], ["1l", "i1", "|l"], ["|l", "l1", "1i"])
  expect are_alike(groups, "i1l|", "||ii")
  expect not are_alike(groups, "i", "j")
}
