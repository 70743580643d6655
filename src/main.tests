// The command's own behavior: its input, output, errors and exit codes. These tests run the real
// main on a simulated machine, and so do those in other files that use the helpers here.
import json
import shlex
import sim
import server/scenarios { CommandResult, run_command, write_file }

const example_policies = embed "../policies/"

pub fn with_tool(scene: fn()) {
  scenarios.run(main, autostart: false, () => {
    for (name, contents) in example_policies { write_file(name, contents) }
    scene()
  })
}

pub fn failure(message: Str) -> CommandResult {
  CommandResult { exit_code: 2, stderr: "passcheck: {message}\n" }
}

// Writes p.json: a policy with lengths 8 to 64, these fields, and the defaults for the rest.
pub fn write_policy(fields: Str) {
  write_file("p.json", "\{\"name\": \"p\", \"min_length\": 8, \"max_length\": 64, {fields}}")
}

// What `score` prints for the password, given a policy and any details.
pub fn scored(password: Str, arguments: Str = "shop.json") -> Text {
  run_command("score {arguments}", input: password).stdout
}

// What `check` prints for the password, without the tips.
pub fn outcome(password: Str, policy: Str = "p.json") -> List<Text> {
  answer = run_command("check {policy}", input: password)
  expect answer.exit_code == if answer.stdout.contains(": accepted (") { 0 } else { 1 }
  answer.stdout.lines().filter(line => not line.starts_with("  Tip:")).map(line => copy line)
}

test "check exits with 0 only if every policy accepts" with scenarios {
  with_tool(() => {
    expect run_command("check shop.json bank.json", input: "plum tractor, 9 owls\n")
      == CommandResult { stdout: "shop: accepted (strong)\nbank: accepted (strong)\n" }

    expect run_command("check shop.json bank.json -d Marta", input: "M@rta-V4ULT-2027\n")
      == CommandResult {
        exit_code: 1,
        stdout: """
          shop: accepted (fair)
            Tip: Leave out your own details.
            Tip: Avoid dates and years.
            Tip: Make it longer.
          bank: refused (weak)
            - It is banned, or has a banned part.
            - It is too easy to guess: it has to rate as good.
            Tip: Start over, since changing case or swapping in look-alikes won't help.
            Tip: Avoid common words, even with look-alike characters.
            Tip: Leave out your own details.
            Tip: Avoid dates and years.
            Tip: Make it longer.

          """,
      }
  })
}

test "a line ending or a byte-order mark isn't part of the password" with scenarios {
  with_tool(() => {
    input = each("password", "password\n", "password\r\n", "\u{feff}password\n")
    expect run_command("score shop.json", input: input)
      == CommandResult { stdout: "1-8 word 10\ntotal 10\n" }
  })
}

test "score shows positions and costs, and no characters" with scenarios {
  with_tool(() => {
    expect run_command("score shop.json", input: "Dr4gon#1987qwerty") == CommandResult {
      stdout: "1-6 word 10\n7-7 character 3\n8-11 date 6\n12-17 keyboard_run 10\ntotal 29\n",
    }

    expect run_command("score legacy.json", input: "Dr4gon#1987qwerty")
      == CommandResult { exit_code: 1, stdout: "too long to score\n" }
  })
}

test "conflicts exits with 1 if there are any" with scenarios {
  with_tool(() => {
    expect run_command("conflicts shop.json bank.json")
      == CommandResult { stdout: "No conflicts.\n" }
    expect run_command("conflicts bank.json legacy.json") == CommandResult {
      exit_code: 1,
      stdout: "bank needs at least 12 characters, but legacy allows at most 10 characters.\n",
    }
  })
}

test "input that isn't one line of text is an error, and isn't repeated" with scenarios {
  with_tool(() => {
    expect run_command("check shop.json", input: "")
      == failure("expected a password on standard input")
    expect run_command("check shop.json", input: "plum tractor, 9 owls\npassword\n")
      == failure("expected only one line on standard input")
    expect run_command("check shop.json", input: concat(["secret", [0xff]]))
      == failure("standard input isn't UTF-8")
  })
}

test "a missing or mistaken policy is an error" with scenarios {
  with_tool(() => {
    write_file(
      "bad.json",
      `{"name": "bad", "min_length": 8, "max_length": 9, "look_alikes": ["bß"]}`,
    )
    expect run_command("check gone.json", input: "x")
      == failure("gone.json: no such file or folder")
    expect run_command("check bad.json", input: "x") == failure(
      `bad.json: "look_alikes[0]": can only have characters that stay single in every case and form`
    )
    expect run_command("check shop.json shop.json", input: "x")
      == failure("two policies are named shop")
    expect run_command("check", input: "x").exit_code == 2
  })
}

test "no policy says to lengthen a password that another has no room for" with scenarios {
  with_tool(() => {
    (password, longer, shorter) =
      each(("password123", 0, 1), ("password12", 0, 0), ("password1", 2, 0))
    together = run_command("check shop.json legacy.json", input: password).stdout
    expect together.count("Make it longer") == longer
    expect together.count("Make it shorter") == shorter
    expect run_command("check shop.json", input: password).stdout.contains("Make it longer")
  })
}

test "the office's sample has rules for characters" with scenarios {
  with_tool(() => {
    expect run_command("check office.json", input: "plum tractor, 9 owls")
      == CommandResult { stdout: "office: accepted (strong)\n" }

    expect run_command("check office.json", input: "plum <tractor> and owls") == CommandResult {
      exit_code: 1,
      stdout: """
        office: refused (strong)
          - It needs at least 1 digit.
          - It needs at least 3 of these: lowercase, uppercase, digits, symbols.
          - It has a character that isn't allowed.

        """,
    }
  })
}

const shop_sample: [u8] = embed "../policies/shop.json"

// Writes the shop's sample to strict.json, with rules for characters.
fn write_strict_shop(max_length: Int) {
  strict = Config {
    ..config.parse(shop_sample),
    max_length,
    characters: config.Characters { min_upper: 2, min_digits: 1, min_symbols: 2, forbidden: "@<" },
  }

  write_file("strict.json", json.encode(strict))
}

test "character rules come after the lengths and before the ban, and change no score"
    with scenarios {
  with_tool(() => {
    write_strict_shop(max_length: 64)
    expect scored("P@ssw0rd", "strict.json") == "1-8 word 10\ntotal 10\n"
    expect run_command("check strict.json", input: "P@ssw0rd") == CommandResult {
      exit_code: 1,
      stdout: """
        shop: refused (weak)
          - It needs at least 2 uppercase letters.
          - It needs at least 2 symbols.
          - It has a character that isn't allowed.
          - It is banned, or has a banned part.
          - It is too easy to guess: it has to rate as fair.
          Tip: Start over, since changing case or swapping in look-alikes won't help.
          Tip: Avoid common words, even with look-alike characters.
          Tip: Make it longer.

        """,
    }
  })
}

test "character rules are checked even if the password is too long to score" with scenarios {
  with_tool(() => {
    write_strict_shop(max_length: 8)
    expect run_command("check strict.json", input: "P@ssw0rd##") == CommandResult {
      exit_code: 1,
      stdout: """
        shop: refused (not rated)
          - It can have at most 8 characters.
          - It needs at least 2 uppercase letters.
          - It has a character that isn't allowed.
          Tip: Make it shorter.

        """,
    }
  })
}

test "a mistaken rule for characters stops a policy from loading" with scenarios {
  with_tool(() => {
    (rule, message) = each(
      (`"min_kinds": 5`, `"characters.min_kinds": must be 0 to 4`),
      (`"min_digits": -1`, `"characters.min_digits": must be at least 0`),
      (`"passphrase_length": 0`, `"characters.passphrase_length": must be 1 to 4294967295`),
      (`"passphrase_length": -1`, `"characters.passphrase_length": must be 1 to 4294967295`),
      (`"passphrase_length": 2.5`, `"characters.passphrase_length": must be a whole number`),
      (`"allowed": ""`, `"characters.allowed": can't be empty`),
      (
        `"min_digit": 1`,
        `"characters": line 1: min_digit isn't allowed here. Did you mean min_digits?`,
      ),
    )

    write_file(
      "bad.json",
      """
        \{"name": "bad", "min_length": 1, "max_length": 64, "characters": \{{rule}}}
        """,
    )

    expect run_command("check bad.json", input: "x") == failure("bad.json: {message}")
  })
}

test "conflicts names the policies whose rules for characters clash" with scenarios {
  with_tool(() => {
    for (name, max_length, rules) in [
      ("a", 64, `{"min_digits": 4}`),
      ("b", 64, `{"min_symbols": 4}`),
      ("c", 7, `{}`),
      ("d", 64, `{}`),
    ] {
      write_file(
        "{name}.json",
        """
          \{"name": "{name}", "min_length": 1, "max_length": {max_length}, "min_band": "weak",
           "characters": {rules}}
          """,
      )
    }

    expect run_command("conflicts a.json d.json b.json c.json") == CommandResult {
      exit_code: 1,
      stdout: "Nothing can meet the character and length rules of a, b and c.\n",
    }
  })
}

test "a passphrase needs no mix, and a shorter password is told of that choice" with scenarios {
  with_tool(() => {
    write_file(
      "hub.json",
      """
        \{"name": "hub", "min_length": 8, "max_length": 64,
         "characters": \{"min_lower": 1, "min_digits": 1, "passphrase_length": 15}}
        """,
    )

    accepted = run_command("check hub.json", input: "plum and violet")
    expect accepted.exit_code == 0 and accepted.stdout.starts_with("hub: accepted (good)\n")
    expect run_command("check hub.json office.json", input: "plum and violet").exit_code == 1
    expect run_command("check hub.json", input: "plum and viola") == CommandResult {
      exit_code: 1,
      stdout: """
        hub: refused (good)
          - It needs at least 1 digit.
          Tip: Avoid runs of neighboring keys.
          Tip: Make it longer.
          Tip: Make it at least 15 characters long, and it needs no particular mix.

        """,
    }
  })
}

// Whole characters, among them one that an argument's escapes use, and ways to break the encoding.
table Fragment | bytes: [u8] {
  letters      | "Jurgen"
  accented     | "ü"
  replacement  | "\u{fffd}"
  private_use  | "\u{10fefc}"
  latin_1      | [0xfc]
  first_half   | [0xc3]
  second_half  | [0xbc]
  overlong     | [0xc0, 0xaf]
  surrogate    | [0xed, 0xa0, 0x80]
}

test "a detail is read as the text that it is, or else there's no answer" (parts: [Fragment; 2])
    with scenarios {
  with_tool(() => {
    detail = concat(["Ann", parts[0].bytes, parts[1].bytes])
    var arguments: List<Text> = ["-d", "Marta", "-d", "Nowak"]
    arguments[1 + 2 * Sim.below(2)] = system.decode_file_name(detail)
    given = "shop.json {shlex.join(arguments)}"
    if detail.utf8() is some(text) {
      expect scored(text, given) == "1-{text.char_count()} detail 2\ntotal 2\n"
      expect run_command("check {given}", input: text).stdout.contains("your own details")
    } else {
      for command in ["check", "score"] {
        for password in ["AnnJurgen7", "x".repeat(65)] {
          expect run_command("{command} {given}", input: password)
            == failure("a detail isn't UTF-8")
        }
      }
    }
  })
}

test "a blank line is an empty password" with scenarios {
  with_tool(() => {
    expect run_command("score shop.json", input: "\n") == CommandResult { stdout: "total 0\n" }
    expect run_command("check shop.json", input: "\n") == CommandResult {
      exit_code: 1,
      stdout: """
        shop: refused (weak)
          - It needs at least 8 characters.
          - It is too easy to guess: it has to rate as fair.
          Tip: Make it longer.

        """,
    }
  })
}

test "a name that changes the direction of text stops a policy from loading" with scenarios {
  with_tool(() => {
    write_file("p.json", `{"name": "sh\u202eop", "min_length": 8, "max_length": 64}`)
    expect run_command("check p.json", input: "x")
      == failure(`p.json: "name": can't have control characters`)
  })
}

test "the Kelvin sign is ASCII once it's joined, and a wide K isn't" with scenarios {
  with_tool(() => {
    expect outcome("plum tractor, 9 owls\u{212a}", "office.json") == ["office: accepted (strong)"]
    expect outcome("plum tractor, 9 owls\u{ff2b}", "office.json")
      == ["office: refused (strong)", "  - It has a character that isn't allowed."]
  })
}
