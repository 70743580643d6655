import server/scenarios { run_command, write_file }
import ./main { failure, with_tool, write_policy }
import ./policy { shop }

// Writes lists.json, whose second list has this word, as JSON spells it, after another.
fn write_policy_listing(word: Str) {
  write_file(
    "lists.json",
    """
      \{"name": "lists", "min_length": 8, "max_length": 64,
       "banned": [\{"words": ["password"]}, \{"words": ["dragon", "{word}"]}]}
      """,
  )
}

test "a listed word with a control character stops a policy from loading" with scenarios {
  with_tool(() => {
    write_policy_listing(each(`correct horse\r`, `correct\thorse`, `correct horse\n`))
    expect run_command("{each("check", "score", "conflicts")} lists.json", input: "correct horse")
      == failure(`lists.json: "banned[1].words[1]": can't have control characters`)
  })
}

test "a listed word of only ignored characters stops a policy from loading" with scenarios {
  with_tool(() => {
    write_policy(`"banned": [{"words": ["dragon", "\u200b\u0301"]}]`)
    expect run_command("check p.json", input: "x")
      == failure(`p.json: "banned[0].words[1]": can't be empty`)
  })
}

test "a space at the end of a listed word is part of it" with scenarios {
  with_tool(() => {
    write_policy_listing("correct horse ")
    expect run_command("check lists.json", input: "correct horse ").stdout.contains("It is banned")

    unspaced = run_command("check lists.json", input: "correct horse")
    expect unspaced.exit_code == 0 and unspaced.stdout.starts_with("lists: accepted (good)\n")
  })
}

test "a word costs what its cheapest list says" {
  expect shop().score("password")?.bits == 10
  expect shop().score("acme")?.bits == 8
  expect shop().score("dragon#password")?.bits == 8 + 3 + 10
}
