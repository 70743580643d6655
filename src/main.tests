// The command's own behavior: its input, output, errors and exit codes. These tests run the real
// main on a simulated machine, and so do those in other files that use the helpers here.
import shlex
import sim
import server/scenarios { CommandResult, run_command, write_file }

const example_policies = embed "../policies/"

pub fn with_tool(scene: fn()) {
  scenarios.run(main, autostart: false, () => {
    for (name, contents) in example_policies { write_file(name, contents) }
    scene()
  })
}

pub fn failure(message: Str) -> CommandResult {
  CommandResult { exit_code: 2, stderr: "passcheck: {message}\n" }
}

// Writes p.json: a policy with lengths 8 to 64, these fields, and the defaults for the rest.
pub fn write_policy(fields: Str) {
  write_file("p.json", "\{\"name\": \"p\", \"min_length\": 8, \"max_length\": 64, {fields}}")
}

// What `score` prints for the password, given a policy and any details.
pub fn scored(password: Str, arguments: Str = "shop.json") -> Text {
  run_command("score {arguments}", input: password).stdout
}

// What `check` prints for the password, without the tips.
pub fn outcome(password: Str, policy: Str = "p.json") -> List<Text> {
  answer = run_command("check {policy}", input: password)
  expect answer.exit_code == if answer.stdout.contains(": accepted (") { 0 } else { 1 }
  answer.stdout.lines().filter(line => not line.starts_with("  Tip:")).map(line => copy line)
}

test "check exits with 0 only if every policy accepts" with scenarios {
  with_tool(() => {
    expect run_command("check shop.json bank.json", input: "plum tractor, 9 owls\n")
      == CommandResult { stdout: "shop: accepted (strong)\nbank: accepted (strong)\n" }

    expect run_command("check shop.json bank.json -d Marta", input: "M@rta-V4ULT-2027\n")
      == CommandResult {
        exit_code: 1,
        stdout: """
          shop: accepted (fair)
            Tip: Leave out your own details.
            Tip: Avoid dates and years.
            Tip: Make it longer.
          bank: refused (weak)
            - It is banned, or has a banned part.
            - It is too easy to guess: it has to rate as good.
            Tip: Start over, since changing case or swapping in look-alikes won't help.
            Tip: Avoid common words, even with look-alike characters.
            Tip: Leave out your own details.
            Tip: Avoid dates and years.
            Tip: Make it longer.

          """,
      }
  })
}

test "a line ending or a byte-order mark isn't part of the password" with scenarios {
  with_tool(() => {
    input = each("password", "password\n", "password\r\n", "\u{feff}password\n")
    expect run_command("score shop.json", input: input)
      == CommandResult { stdout: "1-8 word 10\ntotal 10\n" }
  })
}

test "a blank line is an empty password" with scenarios {
  with_tool(() => {
    expect run_command("score shop.json", input: "\n") == CommandResult { stdout: "total 0\n" }
    expect run_command("check shop.json", input: "\n") == CommandResult {
      exit_code: 1,
      stdout: """
        shop: refused (weak)
          - It needs at least 8 characters.
          - It is too easy to guess: it has to rate as fair.
          Tip: Make it longer.

        """,
    }
  })
}

test "score shows positions and costs, and no characters" with scenarios {
  with_tool(() => {
    expect run_command("score shop.json", input: "Dr4gon#1987qwerty") == CommandResult {
      stdout: "1-6 word 10\n7-7 character 3\n8-11 date 6\n12-17 keyboard_run 10\ntotal 29\n",
    }

    expect run_command("score legacy.json", input: "Dr4gon#1987qwerty")
      == CommandResult { exit_code: 1, stdout: "too long to score\n" }
  })
}

test "conflicts exits with 1 if there are any" with scenarios {
  with_tool(() => {
    expect run_command("conflicts shop.json bank.json")
      == CommandResult { stdout: "No conflicts.\n" }
    expect run_command("conflicts bank.json legacy.json") == CommandResult {
      exit_code: 1,
      stdout: "bank needs at least 12 characters, but legacy allows at most 10 characters.\n",
    }
  })
}

test "input that isn't one line of text is an error, and isn't repeated" with scenarios {
  with_tool(() => {
    expect run_command("check shop.json", input: "")
      == failure("expected a password on standard input")
    expect run_command("check shop.json", input: "plum tractor, 9 owls\npassword\n")
      == failure("expected only one line on standard input")
    expect run_command("check shop.json", input: concat(["secret", [0xff]]))
      == failure("standard input isn't UTF-8")
  })
}

test "a missing or mistaken policy is an error" with scenarios {
  with_tool(() => {
    write_file(
      "bad.json",
      `{"name": "bad", "min_length": 8, "max_length": 9, "look_alikes": ["bß"]}`,
    )
    expect run_command("check gone.json", input: "x")
      == failure("gone.json: no such file or folder")
    expect run_command("check bad.json", input: "x") == failure(
      `bad.json: "look_alikes[0]": can only have characters that stay single in every case and form`
    )
    expect run_command("check shop.json shop.json", input: "x")
      == failure("two policies are named shop")
    expect run_command("check", input: "x").exit_code == 2
  })
}

// Whole characters, among them one that an argument's escapes use, and ways to break the encoding.
table Fragment | bytes: [u8] {
  letters      | "Jurgen"
  accented     | "ü"
  replacement  | "\u{fffd}"
  private_use  | "\u{10fefc}"
  latin_1      | [0xfc]
  first_half   | [0xc3]
  second_half  | [0xbc]
  overlong     | [0xc0, 0xaf]
  surrogate    | [0xed, 0xa0, 0x80]
}

test "a detail is read as the text that it is, or else there's no answer" (parts: [Fragment; 2])
    with scenarios {
  with_tool(() => {
    detail = concat(["Ann", parts[0].bytes, parts[1].bytes])
    var arguments: List<Text> = ["-d", "Marta", "-d", "Nowak"]
    arguments[1 + 2 * Sim.below(2)] = system.decode_file_name(detail)
    given = "shop.json {shlex.join(arguments)}"
    if detail.utf8() is some(text) {
      expect scored(text, given) == "1-{text.char_count()} detail 2\ntotal 2\n"
      expect run_command("check {given}", input: text).stdout.contains("your own details")
    } else {
      for command in ["check", "score"] {
        for password in ["AnnJurgen7", "x".repeat(65)] {
          expect run_command("{command} {given}", input: password)
            == failure("a detail isn't UTF-8")
        }
      }
    }
  })
}
