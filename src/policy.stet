// One organization's policy, prepared once so that it can judge many passwords.
part ban_rules, verdict_rules

import ./advice
import ./character_rules {
  CharacterRules, excuses, has_the_minimums, kind_count, meets, permits, tally,
}
import ./classes { CharacterClass }
import ./config { Config }
import ./folding
import ./keyboard { Keyboard }
import ./look_alikes { LookAlikes, is_listed, is_substitution, splits_no_group }
import ./pattern_finder { PatternFinder }
import ./scoring { Piece, Score, covers, is_a_way }
import ./verdict { Unmet, Verdict }
import ./word_lists { WordLists, lists, lists_anywhere }

pub type Policy {
  pub readonly config: Config,
  character_rules: CharacterRules,
  look_alikes: LookAlikes,
  keyboard: Keyboard,
  word_lists: WordLists,
}
  claim every group in @config.look_alikes { @look_alikes.merges(folding.fold(group)) }
  claim every group in @config.look_alikes { folding.fold(group) returns _ }
  claim @look_alikes.changes_only(folded_groups(@config))
  claim @look_alikes.keeps_apart(folded_groups(@config))
  claim @character_rules.written == @config.characters
  claim @keyboard.is_laid_out_as(@config.keyboard)
  claim @word_lists.are_loaded_from(@config, @look_alikes)
  // This is a step for `listed_words_are_banned` and `some_words_are_banned_anywhere`. The claim
  // above only implies it where `folding.spellings` is known to return, and they can't know that.
  claim every list in @config.banned {
    every word in list.words {
      @word_lists.has(@look_alikes.key(folding.fold(word)), list.scope)
    }
  }

fn folded_groups(config: Config) -> List<List<Char>> {
  config.look_alikes.map(group => folding.fold(group))
}

pub fn Policy.new(take config: Config) -> Policy {
  claim result.config == old config

  look_alikes = LookAlikes.new(folded_groups(config))
  word_lists = WordLists.new(config, look_alikes)
  keyboard = Keyboard.new(config.keyboard)
  character_rules = CharacterRules.new(config.characters)
  Policy { config, character_rules, look_alikes, keyboard, word_lists }
}

// The marks are ordered only after look-alikes are merged, so that a ban depends on the key alone.
pub fn Policy.is_banned(self, password: Str) -> Bool {
  key = @look_alikes.key(folding.fold(password))
  if @bans(key) { return true }
  folding.has_marks(key)
    and (@bans(folding.with_marks_as_scored(key)) or @bans(folding.with_marks_sorted(key)))
}

fn Policy.bans(self, key: [Char]) -> Bool {
  claim result == @matches_a_word(key)

  @word_lists.words.has(key) or @word_lists.banned_anywhere.has_part_of(key)
}

fn Policy.finder(self) -> PatternFinder {
  PatternFinder {
    words: @word_lists.words,
    look_alikes: @look_alikes,
    keyboard: @keyboard,
    costs: @config.costs,
  }
}

// The piece is a predictable stretch of these characters, at the policy's cost for it.
pub spec fn Policy.is_pattern(
  self,
  piece: Piece,
  characters: [Char],
  user_details: [Text],
) -> Bool {
  @finder().is_pattern(piece, characters, user_details)
}

spec fn Policy.is_lone_character(self, piece: Piece) -> Bool {
  piece.kind == :character
    and piece.end == piece.start + 1
    and piece.cost == @config.costs.character
}

// The most predictable way to piece the password together. Scoring takes quadratic time at worst,
// so a password that's over the policy's limit gets none.
//
// A score is for tuning a policy. It tells an attacker the password's shape, so don't log it.
pub fn Policy.score(self, password: Str, user_details: [Text] = []) -> Score? {
  spec size = folding.characters(password).size
  spec found = @finder().find(folding.characters(password), user_details)

  claim (result is none) == (size > @config.max_length)
  claim if result is some(score) {
    is_a_way(score.pieces, found, @config.costs.character)
      and score.bits == score.pieces.sum(piece => piece.cost)
      and 0 <= score.bits <= size * @config.costs.character
  }

  claim if result is some(score) {
    every piece in score.pieces { scoring.is_worth_using(piece, @config.costs.character) }
  }

  // Each character is in exactly one piece.
  claim if result is some(score) {
    every at in 0..size {
      score.pieces.count(piece => piece.start <= at < piece.end) == 1
    }
  }

  // Each piece is what it says it is.
  claim if result is some(score) {
    every piece in score.pieces {
      @is_lone_character(piece) or @is_pattern(piece, folding.characters(password), user_details)
    }
  }

  // No way to piece the password together from its patterns costs less, so none was overlooked.
  claim if result is some(score) {
    every other: [Piece] {
      if covers(other, size) and every piece in other {
        @is_lone_character(piece) or @is_pattern(piece, folding.characters(password), user_details)
      } {
        score.bits <= other.sum(piece => piece.cost)
      }
    }
  }

  characters = folding.characters(password)
  if characters.size > @config.max_length { return none }
  scoring.cheapest(@finder().find(characters, user_details), @config.costs.character)
}

// Every rule that a password could miss, in the order that a refusal lists them.
pub spec fn Policy.rules(self) -> [Unmet] {
  [
    :too_short(@config.min_length),
    :too_long(@config.max_length),
    :too_few(:lower, @config.characters.min_lower),
    :too_few(:upper, @config.characters.min_upper),
    :too_few(:letter, @config.characters.min_letters),
    :too_few(:digit, @config.characters.min_digits),
    :too_few(:symbol, @config.characters.min_symbols),
    :too_few_kinds(@config.characters.min_kinds),
    :not_allowed,
    :banned,
    :too_predictable(@config.min_band),
  ]
}

pub spec fn Policy.tips(self) -> [verdict.Advice] {
  advice.all_tips(@config.characters.passphrase_length)
}

// `bits` is the password's score, if it has one.
spec fn Policy.is_missed(
  self,
  rule: Unmet,
  characters: [Char],
  is_banned: Bool,
  bits: Int?,
) -> Bool {
  opaque

  match rule {
    :too_short(limit) => limit == @config.min_length and characters.size < limit
    :too_long(limit) => limit == @config.max_length and characters.size > limit
    :too_few(class, limit) => limit == @config.characters.minimum(class)
      and tally(characters, class) < limit
      and not excuses(@config.characters, characters.size)
    :too_few_kinds(limit) => limit == @config.characters.min_kinds
      and kind_count(characters) < limit
      and not excuses(@config.characters, characters.size)
    :not_allowed => any character in characters { not permits(@config.characters, character) }
    :banned => is_banned
    :too_predictable(band) =>
      band == @config.min_band and bits is some(n) and n < @config.min_bits()
  }
}

fn Policy.unmet(self, characters: [Char], is_banned: Bool, bits: Int?) -> List<Unmet> {
  claim every rule: Unmet {
    result.has(rule) == @is_missed(rule, characters, is_banned, bits)
  }

  claim result == @rules().filter(rule => result.has(rule))
  claim result.is_empty()
    == (@config.min_length <= characters.size <= @config.max_length
      and meets(@config.characters, characters)
      and not is_banned
      and if bits is some(n) { n >= @config.min_bits() })

  prove every rule: Unmet {
    if @is_missed(rule, characters, is_banned, bits) { @rules().has(rule) }
  } by {
    unfold @is_missed(rule, characters, is_banned, bits)
    cases rule
  }

  prove (every rule in @rules() { not @is_missed(rule, characters, is_banned, bits) })
    == (@config.min_length <= characters.size <= @config.max_length
      and meets(@config.characters, characters)
      and not is_banned
      and if bits is some(n) { n >= @config.min_bits() })

  @checklist().filter(rule => @misses(rule, characters, is_banned, bits))
}

// This is written apart from `rules`, so that a slip in either fails the proof.
fn Policy.checklist(self) -> [Unmet; 11] {
  claim result == @rules()

  wanted = @config.characters
  [
    :too_short(@config.min_length),
    :too_long(@config.max_length),
    :too_few(:lower, wanted.minimum(:lower)),
    :too_few(:upper, wanted.minimum(:upper)),
    :too_few(:letter, wanted.minimum(:letter)),
    :too_few(:digit, wanted.minimum(:digit)),
    :too_few(:symbol, wanted.minimum(:symbol)),
    :too_few_kinds(wanted.min_kinds),
    :not_allowed,
    :banned,
    :too_predictable(@config.min_band),
  ]
}

fn Policy.misses(self, rule: Unmet, characters: [Char], is_banned: Bool, bits: Int?) -> Bool {
  claim if @rules().has(rule) { result == @is_missed(rule, characters, is_banned, bits) }

  match rule {
    :too_short(limit) => characters.size < limit
    :too_long(limit) => characters.size > limit
    :too_few(_, _) | :too_few_kinds(_) if @config.characters.is_passphrase(characters.size) => false
    :too_few(class, limit) => not character_rules.has_enough(characters, class, limit)
    :too_few_kinds(limit) => not character_rules.has_enough_kinds(characters, limit)
    :not_allowed => not @character_rules.allows_all(characters)
    :banned => is_banned
    :too_predictable(_) => bits is some(scored) and scored < @config.min_bits()
  }
}

// The verdict's name and numbers are the policy's own, and its rules and tips are in a fixed order,
// with none twice. So nothing in it can spell out a password.
pub spec fn Policy.could_give(self, judged: Verdict) -> Bool {
  judged.policy == @config.name
    and judged.unmet == @rules().filter(rule => judged.unmet.has(rule))
    and judged.advice == @tips().filter(tip => judged.advice.has(tip))
}

// In a check of several policies, `shared_max_length` is the longest password that they all allow.
// It only affects the advice to lengthen, or to use a passphrase.
pub fn Policy.judge(
  self,
  password: Str,
  user_details: [Text] = [],
  shared_max_length: config.Length? = none,
) -> Verdict {
  spec size = folding.characters(password).size
  spec bits = @score(password, user_details)?.bits

  claim result.policy == @config.name
  claim result.band == if bits is some(n) { some(@config.bands.band_of(n)) } else { none }
  claim every rule: Unmet {
    result.unmet.has(rule)
      == @is_missed(rule, folding.characters(password), @is_banned(password), bits)
  }

  claim @could_give(result)
  claim result.is_accepted()
    == (@config.min_length <= size <= @config.max_length
      and meets(@config.characters, folding.characters(password))
      and not @is_banned(password)
      and bits is some(n)
      and n >= @config.min_bits())

  // Each tip is given exactly when it applies, except that a strong, accepted password gets none.
  claim every tip: verdict.Advice {
    result.advice.has(tip)
      == (not (result.is_accepted() and result.band == :strong) and match tip {
        :start_over => @is_banned(password)
        :lengthen => size < @config.max_length
          and size < (shared_max_length else @config.max_length)
          and (result.band != :strong or size < @config.min_length)
        :shorten => size > @config.max_length
        :use_passphrase(least) => @config.characters.passphrase_length == least
          and size < least
          and not has_the_minimums(@config.characters, folding.characters(password))
          and least <= @config.max_length
          and least <= (shared_max_length else @config.max_length)
        else => @score(password, user_details) is some(used)
          and any piece in used.pieces { advice.pattern_of(tip) == piece.kind }
      })
  }

  score = @score(password, user_details)
  is_banned = @is_banned(password)
  characters = folding.characters(password)
  length = characters.size
  unmet = @unmet(characters, is_banned, score?.bits)
  prove unmet.has(:banned) == @is_banned(password)
  prove (any rule in unmet { rule is :too_short(_) }) == (length < @config.min_length)
  prove (any rule in unmet { rule is :too_long(_) }) == (length > @config.max_length)

  // This keeps the proof of the tip about a passphrase quick.
  prove (any rule in unmet { rule is :too_few(_, _) | :too_few_kinds(_) })
    == not (excuses(@config.characters, length) or has_the_minimums(@config.characters, characters))

  band = score.map(scored => @config.bands.band_of(scored.bits))
  piece_kinds = score.map(scored => scored.pieces.map(piece => piece.kind)) else []
  max_length = min(@config.max_length, shared_max_length else @config.max_length)
  passphrase_length = @config.characters.passphrase_length
  tips = advice.choose(unmet, band, piece_kinds, length, max_length, passphrase_length)
  Verdict { policy: @config.name, band, unmet, advice: tips }
}
