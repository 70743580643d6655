// Draws a policy's word and look-alikes as well as the disguise.
import sim
import unicode
import ./config { Config, Scope, WordList }
import ./policy { Policy }

// Each of these can be a look-alike. NFC joins or reorders the marks at the end.
const singles = "aAé@ıİςΣ\u{212a}Ｋ1.か\u{627}\u{654}\u{64e}\u{5bc}\u{3099}\u{345}".char_list()

// These fold to several characters, or to none.
const others = "ßﬁ가\u{301}\u{200b}".char_list()

type Picks = List<u8> where it.size <= 6

fn spell(picks: [u8], alphabet: [Char]) -> Text {
  picks.map(pick => "{alphabet[Int(pick) % alphabet.size]}").join("")
}

fn disguise(password: Str, groups: [config.LookAlikeGroup]) -> Text {
  var disguised = ""
  for character in password.chars {
    var options: List<Char> = [character]
    for group in groups {
      if group.char_list().has(character) { options.extend(group.char_list()) }
    }

    swapped = "{options[Sim.below(options.size)]}"
    disguised.add([unicode.upper(swapped), unicode.lower(swapped), swapped][Sim.below(3)])
  }

  disguised
}

test "one disguise after another changes no ban" (
  first: [u8; 3],
  rest: Picks,
  drawn_groups: [[u8; 3]; 4],
  before: Picks,
  after: Picks,
  scope: Scope,
) {
  word = spell(first, singles) + spell(rest, singles + others)
  var groups = List<config.LookAlikeGroup>()
  for picks in drawn_groups {
    // A letter and a mark that join are one character, and not two members.
    group = spell(picks, singles)
    if unicode.nfc(group).char_count() == picks.size { groups.push(group) }
  }

  drawn = Policy.new(Config {
    name: "drawn",
    min_length: 1,
    max_length: 8,
    banned: [WordList { words: [word], scope }],
    look_alikes: groups,
  })

  expect drawn.is_banned(disguise(disguise(word, groups), groups))

  longer = spell(before, singles + others) + word + spell(after, singles + others)
  expect scope == :whole or drawn.is_banned(longer)
  expect drawn.is_banned(disguise(disguise(longer, groups), groups)) == drawn.is_banned(longer)
}
