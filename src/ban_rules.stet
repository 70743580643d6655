// What a policy bans, and what it doesn't.
part of policy

pub proof fn listed_words_are_banned(policy: Policy, list: config.WordList, word: config.Word) {
  require policy.config.banned.has(list) and list.words.has(word)

  claim policy.is_banned(word)
}

pub proof fn some_words_are_banned_anywhere(
  policy: Policy,
  list: config.WordList,
  word: config.Word,
  password: Str,
  start: Size,
) {
  require policy.config.banned.has(list) and list.words.has(word) and list.scope == :anywhere
  require start + folding.fold(word).size <= folding.fold(password).size
  require folding.fold(password)[start..start + folding.fold(word).size] == folding.fold(word)

  claim policy.is_banned(password)

  key = policy.look_alikes.key(folding.fold(password))
  prove key[start..][..folding.fold(word).size] == policy.look_alikes.key(folding.fold(word))
}

// The key is a listed word's, or has inside it that of a word which is banned anywhere.
spec fn Policy.matches_a_word(self, key: [Char]) -> Bool {
  (any list in @config.banned { lists(list.words, @look_alikes, key) })
    or any start in 0..key.size {
      any size in 1..key.size - start + 1 {
        lists_anywhere(@config.banned, @look_alikes, key[start..][..size])
      }
    }
}

pub proof fn only_listed_words_are_banned(policy: Policy, password: Str) {
  spec key = policy.look_alikes.key(folding.fold(password))

  claim policy.is_banned(password)
    == (policy.matches_a_word(key)
      or (folding.has_marks(key)
        and (policy.matches_a_word(folding.with_marks_as_scored(key))
          or policy.matches_a_word(folding.with_marks_sorted(key)))))
}

// Where two spellings with one key differ, a chain of the policy's groups links their characters.
pub proof fn keys_only_merge_look_alikes(policy: Policy, a: [Char], b: [Char], side: [Char]) {
  require policy.look_alikes.key(a) == policy.look_alikes.key(b)

  claim a.size == b.size
  claim if splits_no_group(side, folded_groups(policy.config)) {
    every at in 0..a.size { side.has(a[at]) == side.has(b[at]) }
  }

  claim every at in 0..a.size {
    a[at] == b[at]
      or (is_listed(folded_groups(policy.config), a[at])
        and is_listed(folded_groups(policy.config), b[at]))
  }

  // This step saves a long search.
  look_alikes.one_key_means_linked(policy.look_alikes, folded_groups(policy.config), a, b, side)
}

// The passwords are compared after folding, which is what removes changes of case. So unlike
// `a_typed_disguise_changes_no_ban`, this covers a disguise with another number of characters, such
// as "$5" for ß, or one that swaps some characters and adds ignored ones too.
pub proof fn a_disguise_changes_no_ban(policy: Policy, password: Str, disguised: Str) {
  require is_substitution(
    policy.config.look_alikes.map(group => folding.fold(group)),
    folding.fold(password),
    folding.fold(disguised),
  )

  claim policy.is_banned(disguised) == policy.is_banned(password)

  prove policy.look_alikes.key(folding.fold(disguised))
    == policy.look_alikes.key(folding.fold(password))
}

// The characters differ only by case, accents or width.
spec fn fold_alike(a: Char, b: Char) -> Bool {
  folding.fold_character(a) == folding.fold_character(b)
}

// The group lists this character, though perhaps in another case. Its members are the code points
// that its author wrote, apart from any accents on them.
spec fn is_in_group(character: Char, group: config.LookAlikeGroup) -> Bool {
  not folding.fold_character(character).is_empty()
    and any member in group.char_list() { fold_alike(member, character) }
}

spec fn Policy.can_swap(self, a: Char, b: Char) -> Bool {
  fold_alike(a, b)
    or any group in @config.look_alikes { is_in_group(a, group) and is_in_group(b, group) }
}

// This starts from the two passwords as they were typed, and the groups as the policy wrote them.
pub proof fn a_typed_disguise_changes_no_ban(policy: Policy, password: Str, disguised: Str) {
  require password.char_list().size == disguised.char_list().size
  require every at in 0..password.char_list().size {
    policy.can_swap(password.char_list()[at], disguised.char_list()[at])
  }

  require folding.fold(password) returns _, folding.fold(disguised) returns _

  claim policy.is_banned(disguised) == policy.is_banned(password)

  swaps_keep_the_key(policy, password.char_list(), disguised.char_list())
  prove policy.look_alikes.key(folding.fold(disguised))
    == policy.look_alikes.key(folding.fold(password))
}

spec fn without_ignored(typed: [Char]) -> [Char] {
  typed.filter(character => not folding.fold_character(character).is_empty())
}

// Such as vowels in Arabic and Hebrew, wherever they're added or left out.
pub proof fn ignored_characters_change_no_ban(policy: Policy, password: Str, disguised: Str) {
  require without_ignored(password.char_list()) == without_ignored(disguised.char_list())
  require folding.fold(password) returns _, folding.fold(disguised) returns _

  claim policy.is_banned(disguised) == policy.is_banned(password)

  ignored_characters_fold_away(password.char_list())
  ignored_characters_fold_away(disguised.char_list())
}

proof fn ignored_characters_fold_away(typed: [Char]) {
  require every character in typed { folding.fold_character(character) returns _ }

  claim without_ignored(typed).flat_map(folding.fold_character)
    == typed.flat_map(folding.fold_character)

  if typed.size > 0 { ignored_characters_fold_away(typed[..typed.size - 1]) }
}

spec fn Policy.are_alike(self, a: [Char], b: [Char]) -> Bool {
  a.size == b.size and every at in 0..a.size {
    @look_alikes.representative(a[at]) == @look_alikes.representative(b[at])
  }
}

proof fn swaps_keep_the_key(policy: Policy, a: [Char], b: [Char]) {
  require a.size == b.size and every at in 0..a.size { policy.can_swap(a[at], b[at]) }
  require every character in a { folding.fold_character(character) returns _ }
  require every character in b { folding.fold_character(character) returns _ }

  claim policy.are_alike(a.flat_map(folding.fold_character), b.flat_map(folding.fold_character))

  if a.size > 0 {
    last = a.size - 1
    swaps_keep_the_key(policy, a[..last], b[..last])
    a_swap_keeps_the_key(policy, a[last], b[last])
  }
}

proof fn a_swap_keeps_the_key(policy: Policy, a: Char, b: Char) {
  require policy.can_swap(a, b)
  require folding.fold_character(a) returns _, folding.fold_character(b) returns _

  claim policy.are_alike(folding.fold_character(a), folding.fold_character(b))

  prove every group in policy.config.look_alikes {
    if is_in_group(a, group) and is_in_group(b, group) {
      policy.are_alike(folding.fold_character(a), folding.fold_character(b))
    }
  } by {
    // Both have the key of the group's first member.
    a_member_has_its_groups_key(policy, group, a)
    a_member_has_its_groups_key(policy, group, b)
  }
}

proof fn a_member_has_its_groups_key(policy: Policy, group: config.LookAlikeGroup, typed: Char) {
  require policy.config.look_alikes.has(group) and is_in_group(typed, group)

  spec folded = folding.fold_character(typed)
  spec members = folding.fold(group)

  claim folded.size == 1
    and members.size > 0
    and policy.look_alikes.representative(folded[0])
      == policy.look_alikes.representative(members[0])

  prove every member in group.char_list() {
    if not folding.fold_character(member).is_empty() {
      folding.fold_character(member).size == 1 and members.has(folding.fold_character(member)[0])
    }
  }
}
