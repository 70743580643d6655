// Finds policies that no password could satisfy together.
import ./config { Config }

pub type Conflict =
  | no_room(NoRoom)
  // No password meets these policies' `characters` and `max_length`. Each of them is to blame.
  | characters(policies: List<Text>)

// One policy demands more than fits in the other's longest password. They may be the same policy.
pub data NoRoom { demanding: Text, demand: Demand, limiting: Text, max_length: Int }

pub type Demand = length(min_length: Int) | strength(min_bits: Int)

// Patterns only lower a score, so the best that a password can do is to have none.
pub spec fn leaves_no_room(demanding: Config, limiting: Config) -> Bool {
  demanding.min_length > limiting.max_length
    or demanding.min_bits() > limiting.max_length * demanding.costs.character
}

// The conflict names these policies the right way round, and gives a demand that really doesn't
// fit.
pub spec fn Conflict.describes(self, demanding: Config, limiting: Config) -> Bool {
  self is :no_room(found) and found.describes(demanding, limiting)
}

spec fn NoRoom.describes(self, demanding: Config, limiting: Config) -> Bool {
  @demanding == demanding.name
    and @limiting == limiting.name
    and @max_length == limiting.max_length
    and match @demand {
      :length(min_length) => min_length == demanding.min_length and min_length > @max_length
      :strength(min_bits) =>
        min_bits == demanding.min_bits() and min_bits > @max_length * demanding.costs.character
    }
}

pub fn between(demanding: Config, limiting: Config) -> Conflict? {
  claim (result is not none) == leaves_no_room(demanding, limiting)
  claim if result is some(conflict) { conflict.describes(demanding, limiting) }

  demand: Demand = if demanding.min_length > limiting.max_length {
    :length(demanding.min_length)
  } else if demanding.min_bits() > limiting.max_length * demanding.costs.character {
    :strength(demanding.min_bits())
  } else {
    return none
  }

  Conflict.no_room(NoRoom {
    demanding: demanding.name,
    demand,
    limiting: limiting.name,
    max_length: limiting.max_length,
  })
}

pub fn Conflict.line(self) -> Text { "Conflict: {@message()}\n" }

pub fn Conflict.message(self) -> Text {
  match self {
    :no_room(found) => found.message()
    :characters(names) => "Nothing can meet the character and length rules of {in_prose(names)}."
  }
}

fn in_prose(names: [Text]) -> Text {
  if names.size < 2 { return names.join("") }
  last = names.size - 1
  "{names[..last].join(", ")} and {names[last]}"
}

fn NoRoom.message(self) -> Text {
  allowed = "{@limiting} allows at most {@max_length.with_noun("character", "characters")}"
  match @demand {
    :length(min_length) => "{@demanding} needs at least {min_length} characters, but {allowed}."
    :strength(min_bits) =>
      "{@demanding} needs a score of {min_bits}, which is out of reach when {allowed}."
  }
}
