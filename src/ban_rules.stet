// What a policy bans, and what it doesn't.
part of policy

pub proof fn listed_words_are_banned(policy: Policy, list: config.WordList, word: config.Word) {
  require policy.config.banned.has(list) and list.words.has(word)

  claim policy.is_banned(word)
}

pub proof fn some_words_are_banned_anywhere(
  policy: Policy,
  list: config.WordList,
  word: config.Word,
  password: Str,
  start: Size,
) {
  require policy.config.banned.has(list) and list.words.has(word) and list.scope == :anywhere
  require start + folding.fold(word).size <= folding.fold(password).size
  require folding.fold(password)[start..start + folding.fold(word).size] == folding.fold(word)

  claim policy.is_banned(password)

  key = policy.look_alikes.key(folding.fold(password))
  prove key[start..][..folding.fold(word).size] == policy.look_alikes.key(folding.fold(word))
}

// The key is a listed word's, or has inside it that of a word which is banned anywhere.
spec fn Policy.matches_a_word(self, key: [Char]) -> Bool {
  (any list in @config.banned { lists(list.words, @look_alikes, key) })
    or any start in 0..key.size {
      any size in 1..key.size - start + 1 {
        lists_anywhere(@config.banned, @look_alikes, key[start..][..size])
      }
    }
}

pub proof fn only_listed_words_are_banned(policy: Policy, password: Str) {
  spec key = policy.look_alikes.key(folding.fold(password))

  claim policy.is_banned(password)
    == (policy.matches_a_word(key)
      or (folding.has_marks(key) and policy.matches_a_word(folding.with_marks_in_order(key))))
}

// So a password can only differ from the word that bans it by characters that the policy lists.
pub proof fn keys_only_merge_look_alikes(policy: Policy, a: [Char], b: [Char]) {
  require policy.look_alikes.key(a) == policy.look_alikes.key(b)

  spec groups = folded_groups(policy.config)

  claim a.size == b.size
  claim every at in 0..a.size {
    a[at] == b[at] or (is_listed(groups, a[at]) and is_listed(groups, b[at]))
  }
}

pub proof fn a_policy_with_no_words_bans_nothing(policy: Policy, password: Str) {
  require every list in policy.config.banned { list.words.is_empty() }

  claim not policy.is_banned(password)
}

// The passwords are compared after folding, which is what removes changes of case.
pub proof fn a_disguise_changes_no_ban(policy: Policy, password: Str, disguised: Str) {
  require is_substitution(
    policy.config.look_alikes.map(group => folding.fold_as_scored(group)),
    folding.fold(password),
    folding.fold(disguised),
  )

  claim policy.is_banned(disguised) == policy.is_banned(password)

  prove policy.look_alikes.key(folding.fold(disguised))
    == policy.look_alikes.key(folding.fold(password))
}
