// The command that drives the library. It takes the password from standard input, which keeps it
// out of the shell's history and the list of processes.
import cli
import io
import system
import ./checker { Checker }
import ./config { Config }
import ./policy { Policy }

// Judges the password on standard input against policies, each of which is a JSON file.
type Command =
  | check(policies: PolicyFiles, User)  // say whether every policy accepts it, and why not
  | score(policy: cli.File, User)       // show how it's scored, to tune a policy's costs
  | conflicts(policies: PolicyFiles)    // list the policies that contradict each other

type PolicyFiles = List<cli.File> where it.size > 0

data User {
  details: List<Text>,  // the user's name, e-mail address, date of birth or the like
}

Command is cli.Cli
User is cli.Cli { details as "-d --detail TEXT" }

// Why the command couldn't give an answer. It never holds any of standard input, or of a detail.
data Failure { message: Text }

data Answer { output: Text, is_yes: Bool }

fn read_config(file: cli.File) -> Config {
  source = io.read(file.path()) catch e { fail Failure { message: e.unquoted() } }
  config.parse(source) catch e { fail Failure { message: "{file.text()}: {e}" } }
}

fn read_checker(files: [cli.File]) -> Checker {
  configs = files.map(file => read_config(file))
  Checker.new(configs) catch e { fail Failure { message: "{e}" } }
}

// A second line is refused, or a list of passwords would seem to pass on the strength of its first.
fn read_password() -> Text {
  var input = io.stdin()
  (first, second) = (input.read_line(), input.read_line()) catch e {
    fail Failure { message: e.unquoted() }
  }

  line = first else fail Failure { message: "expected a password on standard input" }
  if second is not none {
    fail Failure { message: "expected only one line on standard input" }
  }

  line.utf8() else fail Failure { message: "standard input isn't UTF-8" }
}

// An argument comes with any bytes that aren't UTF-8 escaped, and would then match nothing.
fn read_details(user: User) -> List<Text> {
  user.details.map(escaped => {
    system.raw_name_bytes(escaped).into_text() else fail Failure { message: "a detail isn't UTF-8" }
  })
}

fn check(files: [cli.File], user: User) -> Answer {
  // The answer is the report's explanation, with nothing added.
  claim if succeeds {
    any Checker.check(_, _, _) returned report {
      result.output == report.explain() and result.is_yes == report.is_accepted()
    }
  }

  report = read_checker(files).check(read_password(), read_details(user))
  Answer { output: report.explain(), is_yes: report.is_accepted() }
}

fn show_score(file: cli.File, user: User) -> Answer {
  score = Policy.new(read_config(file)).score(read_password(), read_details(user))
    else return Answer { output: "too long to score\n", is_yes: false }

  var output = ""
  for piece in score.pieces {
    output.add("{piece.start + 1}-{piece.end} {piece.kind.name} {piece.cost}\n")
  }

  output.add("total {score.bits}\n")
  Answer { output, is_yes: true }
}

fn list_conflicts(files: [cli.File]) -> Answer {
  found = read_checker(files).conflicts()
  if found.is_empty() { return Answer { output: "No conflicts.\n", is_yes: true } }
  Answer { output: found.map(conflict => "{conflict.message()}\n").join(""), is_yes: false }
}

fn run(command: Command) -> Bool {
  answer = match command {
    :check(files, user) => check(files, user)
    :score(file, user) => show_score(file, user)
    :conflicts(files) => list_conflicts(files)
  }

  io.write_stdout(answer.output) catch e { fail Failure { message: "output was lost: {e}" } }
  answer.is_yes
}

fn main() -> u8 {
  command = cli.read<Command>("passcheck") catch e { return cli.report(e) }
  is_yes = run(command) catch failure {
    return io.report(2, "passcheck: {system.unquoted_line(failure.message)}")
  }

  if is_yes { 0 } else { 1 }
}
