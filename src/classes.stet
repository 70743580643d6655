// The classes of characters that a policy can ask for.
import unicode
import ./folding

// A lowercase or uppercase letter is in `letter` too.
pub table CharacterClass | noun: Str {
  lower                  | "lowercase letter"
  upper                  | "uppercase letter"
  letter                 | "letter"
  digit                  | "digit"
  symbol                 | "symbol"
}

// Some ignored characters, such as the tatweel, are letters to Unicode. They're in no class.
pub fn CharacterClass.has(self, character: Char) -> Bool {
  @has_category(unicode.category(character)) and not folding.folds_to_nothing(character)
}

fn CharacterClass.has_category(self, category: unicode.Category) -> Bool {
  match category {
    :lowercase_letter => self is :lower | :letter
    :uppercase_letter | :titlecase_letter => self is :upper | :letter
    :modifier_letter | :other_letter => self == :letter
    :decimal_number => self == :digit
    :connector_punctuation | :dash_punctuation | :open_punctuation | :close_punctuation
      | :initial_punctuation | :final_punctuation | :other_punctuation | :math_symbol
      | :currency_symbol | :modifier_symbol | :other_symbol => self == :symbol
    else => false
  }
}

// The classes that `min_kinds` counts.
pub const kinds: [CharacterClass; 4] = [:lower, :upper, :digit, :symbol]
