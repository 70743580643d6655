// What a policy says about a password. Nothing here has room for the password or a piece of it: the
// only text is the policy's name, and the only numbers are its limits.
import ./bands { Band }
import ./classes { CharacterClass }

pub data Verdict {
  policy: Text,
  // This is none for a password that's too long to be scored.
  band: Band?,
  unmet: List<Unmet>,
  advice: List<Advice>,
}

pub type Unmet =
  | too_short(min_length: Int)
  | too_long(max_length: Int)
  | too_few(class: CharacterClass, min_count: Int)
  | too_few_kinds(min_kinds: Int)
  | not_allowed
  | banned
  | too_predictable(min_band: Band)

// The wording avoids "password" and other common choices, so that it seldom repeats one by chance.
pub fn Unmet.message(self) -> Text {
  match self {
    :too_short(limit) => "It needs at least {limit.with_noun("character", "characters")}."
    :too_long(limit) => "It can have at most {limit.with_noun("character", "characters")}."
    :too_few(class, limit) => "It needs at least {limit.with_noun(class.noun, "{class.noun}s")}."
    :too_few_kinds(limit) =>
      "It needs at least {limit} of these: lowercase, uppercase, digits, symbols."
    :not_allowed => "It has a character that isn't allowed."
    :banned => "It is banned, or has a banned part."
    :too_predictable(band) => "It is too easy to guess: it has to rate as {band.name}."
  }
}

pub type Advice =
  | start_over
  | avoid_words
  | avoid_details
  | avoid_dates
  | avoid_repeats
  | avoid_keyboard_runs
  | avoid_sequences
  | lengthen
  | shorten
  | use_passphrase(passphrase_length: Int)

pub fn Advice.message(self) -> Text {
  match self {
    :start_over => "Start over, since changing case or swapping in look-alikes won't help."
    :avoid_words => "Avoid common words, even with look-alike characters."
    :avoid_details => "Leave out your own details."
    :avoid_dates => "Avoid dates and years."
    :avoid_repeats => "Avoid repeating yourself."
    :avoid_keyboard_runs => "Avoid runs of neighboring keys."
    :avoid_sequences => "Avoid letters or digits in order."
    :lengthen => "Make it longer."
    :shorten => "Make it shorter."
    :use_passphrase(limit) => {
      length = limit.with_noun("character", "characters")
      "Make it at least {length} long, and it needs no particular mix."
    }
  }
}

pub fn Verdict.is_accepted(self) -> Bool { @unmet.is_empty() }

pub fn heading(policy: Str, is_accepted: Bool, band: Band?) -> Text {
  outcome = if is_accepted { "accepted" } else { "refused" }
  "{policy}: {outcome} ({band.map(rated => rated.name) else "not rated"})\n"
}

pub fn Unmet.line(self) -> Text { "  - {@message()}\n" }

pub fn Advice.line(self) -> Text { "  Tip: {@message()}\n" }

pub spec fn Verdict.has_line(self, line: Text) -> Bool {
  line == heading(@policy, @is_accepted(), @band)
    or (any rule in @unmet { line == rule.line() })
    or any tip in @advice { line == tip.line() }
}

// A line for the outcome, and then one for each unmet rule and each piece of advice.
pub fn Verdict.lines(self) -> List<Text> {
  claim every line in result { @has_line(line) }

  // The outcome is never left out, and nor is any rule that was missed.
  claim result.has(heading(@policy, @is_accepted(), @band))
  claim every rule in @unmet { result.has(rule.line()) }

  var lines: List<Text> = [heading(@policy, @is_accepted(), @band)]
  lines.append(@unmet.map(rule => rule.line()))
  lines.append(@advice.map(tip => tip.line()))
  lines
}

pub fn Verdict.explain(self) -> Text { @lines().join("") }
