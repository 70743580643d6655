// One organization's policy, prepared once so that it can judge many passwords.
import ./config { Config }
import ./dictionary { Dictionary }
import ./folding
import ./look_alikes { LookAlikes, is_substitution }
import ./verdict { Unmet, Verdict }

pub type Policy {
  pub readonly config: Config,
  look_alikes: LookAlikes,
  // The words of every list, and those that are also banned inside a longer password.
  words: Dictionary,
  banned_anywhere: Dictionary,
}
  claim every group in @config.look_alikes { @look_alikes.merges(folding.fold(group)) }
  claim every list in @config.banned {
    every word in list.words {
      @words.has(@look_alikes.key(folding.fold(word)))
        and (list.scope == :whole or @banned_anywhere.has(@look_alikes.key(folding.fold(word))))
    }
  }

pub fn Policy.new(take config: Config) -> Policy {
  claim result.config == old config

  look_alikes = LookAlikes.new(config.look_alikes.map(group => folding.fold(group)))
  var words = Dictionary.new(), banned_anywhere = Dictionary.new()
  for list in config.banned {
    for word in list.words {
      key = look_alikes.key(folding.fold(word))
      words.add(key, 0)
      if list.scope == :anywhere { banned_anywhere.add(key, 0) }
    }
  }

  Policy { config, look_alikes, words, banned_anywhere }
}

pub fn Policy.is_banned(self, password: Str) -> Bool {
  key = @look_alikes.key(folding.fold(password))
  @words.has(key) or @banned_anywhere.has_part_of(key)
}

pub fn Policy.judge(self, password: Str) -> Verdict {
  spec size = folding.characters(password).size

  claim result.policy == @config.name
  claim result.unmet.has(:too_short(@config.min_length)) == (size < @config.min_length)
  claim result.unmet.has(:too_long(@config.max_length)) == (size > @config.max_length)
  claim result.unmet.has(:banned) == @is_banned(password)
  claim result.is_accepted()
    == (@config.min_length <= size <= @config.max_length and not @is_banned(password))

  length = folding.characters(password).size
  var unmet = List<Unmet>()
  if length < @config.min_length { unmet.push(:too_short(@config.min_length)) }
  if length > @config.max_length { unmet.push(:too_long(@config.max_length)) }
  if @is_banned(password) { unmet.push(:banned) }
  Verdict { policy: @config.name, unmet }
}

pub proof fn listed_words_are_banned(policy: Policy, list: config.WordList, word: config.Word) {
  require policy.config.banned.has(list) and list.words.has(word)

  claim policy.is_banned(word)
}

pub proof fn some_words_are_banned_anywhere(
  policy: Policy,
  list: config.WordList,
  word: config.Word,
  password: Str,
  start: Size,
) {
  require policy.config.banned.has(list) and list.words.has(word) and list.scope == :anywhere
  require start + folding.fold(word).size <= folding.fold(password).size
  require folding.fold(password)[start..start + folding.fold(word).size] == folding.fold(word)

  claim policy.is_banned(password)

  key = policy.look_alikes.key(folding.fold(password))
  prove key[start..][..folding.fold(word).size] == policy.look_alikes.key(folding.fold(word))
  prove policy.banned_anywhere.has_start_of(key[start..])
}

// The passwords are compared after folding, which is what removes changes of case.
pub proof fn a_disguise_changes_no_ban(policy: Policy, password: Str, disguised: Str) {
  require is_substitution(
    policy.config.look_alikes.map(group => folding.fold(group)),
    folding.fold(password),
    folding.fold(disguised),
  )

  claim policy.is_banned(disguised) == policy.is_banned(password)

  prove policy.look_alikes.key(folding.fold(disguised))
    == policy.look_alikes.key(folding.fold(password))
}
