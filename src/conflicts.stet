// Finds policies that no password could satisfy together.
import ./config { Config }

// One policy demands more than fits in the other's longest password. They may be the same policy.
pub data Conflict { demanding: Text, demand: Demand, limiting: Text, max_length: Int }

pub type Demand = length(min_length: Int) | strength(min_bits: Int)

// Patterns only lower a score, so the best that a password can do is to have none.
pub spec fn leaves_no_room(demanding: Config, limiting: Config) -> Bool {
  demanding.min_length > limiting.max_length
    or demanding.min_bits() > limiting.max_length * demanding.costs.character
}

// The conflict names these policies the right way round, and gives a demand that really doesn't
// fit.
pub spec fn Conflict.describes(self, demanding: Config, limiting: Config) -> Bool {
  @demanding == demanding.name
    and @limiting == limiting.name
    and @max_length == limiting.max_length
    and match @demand {
      :length(min_length) => min_length == demanding.min_length and min_length > @max_length
      :strength(min_bits) =>
        min_bits == demanding.min_bits() and min_bits > @max_length * demanding.costs.character
    }
}

pub fn between(demanding: Config, limiting: Config) -> Conflict? {
  claim (result is not none) == leaves_no_room(demanding, limiting)
  claim if result is some(conflict) { conflict.describes(demanding, limiting) }

  demand: Demand = if demanding.min_length > limiting.max_length {
    :length(demanding.min_length)
  } else if demanding.min_bits() > limiting.max_length * demanding.costs.character {
    :strength(demanding.min_bits())
  } else {
    return none
  }

  Conflict {
    demanding: demanding.name,
    demand,
    limiting: limiting.name,
    max_length: limiting.max_length,
  }
}

pub fn Conflict.line(self) -> Text { "Conflict: {@message()}\n" }

pub fn Conflict.message(self) -> Text {
  allowed = "{@limiting} allows at most {@max_length.with_noun("character", "characters")}"
  match @demand {
    :length(min_length) => "{@demanding} needs at least {min_length} characters, but {allowed}."
    :strength(min_bits) =>
      "{@demanding} needs a score of {min_bits}, which is out of reach when {allowed}."
  }
}
