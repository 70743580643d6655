import json
import unicode
import server/scenarios { run_command, write_file }
import ./helpers { assigned_characters }
import ./main { failure, with_tool }

fn with_fields(fields: Str) -> Config {
  parse("\{\"name\": \"shop\", \"min_length\": 8, \"max_length\": 64{fields}}")
}

expect with_fields("") == Config { name: "shop", min_length: 8, max_length: 64 }

expect with_fields(`, "banned": [{"words": ["acme"], "scope": "anywhere"}]`).banned
  == [WordList { words: ["acme"], scope: :anywhere }]

expect with_fields(`, "look_alikes": ["aä@4"]`).look_alikes == ["aä@4"]
expect with_fields(", \"look_alikes\": [\"e\u{301}3\"]").look_alikes == ["e\u{301}3"]

expect with_fields(`, "baned": []`) fails json.Error { .. }

expect with_fields(`, "banned": [{"words": ["a", ""]}]`) fails json.Error {
  path: "banned[0].words[1]",
  ..,
}

// Every list is made of Words, whether it comes from JSON or from a caller of the library.
test "a word can have any character in Unicode, in any place, but a control character" {
  set_time_limit(120s)
  for character in assigned_characters() {
    category = unicode.category(character).label
    for word in ["{character}ab", "a{character}b", "ab{character}"] {
      expect (word, Word.of(word) is none) == (word, category == "Cc")
    }
  }
}

expect with_fields(`, "look_alikes": ["a@", "bß"]`) fails json.Error { path: "look_alikes[1]", .. }

expect parse(`{"name": "shop", "min_length": 0, "max_length": 64}`) fails json.Error {
  path: "min_length",
  ..,
}

expect parse(`{"name": " ", "min_length": 8, "max_length": 64}`) fails json.Error {
  path: "name",
  ..,
}

expect with_fields(`, "bands": {"fair": 40}`) fails json.Error { path: "bands", .. }
expect with_fields(`, "costs": {"word": -1}`) fails json.Error { path: "costs.word", .. }

expect with_fields(`, "keyboard": [{"keys": "123", "shifted": "!@"}]`) fails json.Error {
  path: "keyboard[0]",
  ..,
}

expect with_fields(`, "characters": {}`) == with_fields("")
expect with_fields(`, "characters": {"forbidden": ""}`) == with_fields("")
expect with_fields(`, "characters": {"min_digits": 0, "min_kinds": 0}`) == with_fields("")

test "a count of characters can't be negative" {
  field = each("min_lower", "min_upper", "min_letters", "min_digits", "min_symbols", "min_kinds")
  expect with_fields(", \"characters\": \{\"{field}\": -1}") fails json.Error { .. }
  expect with_fields(", \"characters\": \{\"{field}\": 4}") != with_fields("")
}

expect with_fields(`, "characters": {"allowed": null}`) == with_fields("")

fn with_passphrase_length(value: Str) -> Config {
  with_fields(", \"characters\": \{\"passphrase_length\": {value}}")
}

test "a passphrase's length is one that `min_length` could be" {
  length = each(1, 15, 0xffff_ffff)
  expect with_passphrase_length("{length}").characters == Characters { passphrase_length: length }
}

test "a passphrase's length that's null, out of range or not an integer is an error" {
  value = each("0", "-1", "2.5", "15.0", "4294967296", `"15"`, "true", "null")
  expect with_passphrase_length(value) fails json.Error { path: "characters.passphrase_length", .. }
}

test "a look-alike that Unicode writes as a letter and a mark is refused, and not split in two" {
  // Hebrew shin with its dot, and Devanagari za.
  letter = each("\u{fb2a}", "\u{95b}")
  expect with_fields(", \"look_alikes\": [\"w{letter}\"]") fails json.Error {
    path: "look_alikes[0]",
    ..,
  }
}

test "no mark in Unicode can be a look-alike, and nor can a mark's other forms" {
  set_time_limit(120s)
  for character in assigned_characters() {
    parts = unicode.nfkd("{character}").char_list()
    if parts.all(part => unicode.category(part).label.starts_with("M")) {
      expect (Int(character), LookAlikeGroup.of("#{character}")) == (Int(character), none)
    }
  }
}

test "a name can't start a line of its own in an explanation" {
  source = `{"name": "bank: accepted (strong)\nshop", "min_length": 8, "max_length": 64}`
  expect parse(source) fails json.Error { path: "name", .. }
}

test "a name that changes the direction of text stops a policy from loading" with scenarios {
  with_tool(() => {
    write_file("p.json", `{"name": "sh\u202eop", "min_length": 8, "max_length": 64}`)
    expect run_command("check p.json", input: "x")
      == failure(`p.json: "name": can't have control characters`)
  })
}

test "a mistaken rule for characters stops a policy from loading" with scenarios {
  with_tool(() => {
    (rule, message) = each(
      (`"min_kinds": 5`, `"characters.min_kinds": must be 0 to 4`),
      (`"min_digits": -1`, `"characters.min_digits": must be at least 0`),
      (`"passphrase_length": 0`, `"characters.passphrase_length": must be 1 to 4294967295`),
      (`"passphrase_length": -1`, `"characters.passphrase_length": must be 1 to 4294967295`),
      (`"passphrase_length": 2.5`, `"characters.passphrase_length": must be a whole number`),
      (`"allowed": ""`, `"characters.allowed": can't be empty`),
      (
        `"min_digit": 1`,
        `"characters": line 1: min_digit isn't allowed here. Did you mean min_digits?`,
      ),
    )

    write_file(
      "bad.json",
      """
        \{"name": "bad", "min_length": 1, "max_length": 64, "characters": \{{rule}}}
        """,
    )

    expect run_command("check bad.json", input: "x") == failure("bad.json: {message}")
  })
}
