// Groups of characters that can stand in for one another, such as a, @ and 4. Everything here is
// about characters that are already folded.

// Groups that share a character are merged, and one member of each represents the others.
pub type LookAlikes { representatives: Map<Char, Char> }
  claim every _, chosen in @representatives { (@representatives.get(chosen) else chosen) == chosen }

pub fn LookAlikes.new(groups: [List<Char>]) -> LookAlikes {
  claim every group in groups { result.merges(group) }
  claim result.changes_only(groups)
  claim result.keeps_apart(groups)

  var look_alikes = LookAlikes { representatives: Map() }
  for group in groups {
    for member in group { look_alikes.merge(group[0], member) }
  }

  look_alikes
}

pub spec fn LookAlikes.merges(self, group: [Char]) -> Bool {
  every member in group { @representative(member) == @representative(group[0]) }
}

// A character that's in no group is like no other.
pub spec fn LookAlikes.changes_only(self, groups: [List<Char>]) -> Bool {
  every character: Char {
    chosen = @representative(character)
    chosen == character or (is_listed(groups, character) and is_listed(groups, chosen))
  }
}

// Characters are only alike if a chain of groups links them.
pub spec fn LookAlikes.keeps_apart(self, groups: [List<Char>]) -> Bool {
  every side: [Char] {
    if splits_no_group(side, groups) {
      every character: Char { side.has(@representative(character)) == side.has(character) }
    }
  }
}

// No group links one of these characters to a character that isn't among them.
pub spec fn splits_no_group(side: [Char], groups: [List<Char>]) -> Bool {
  every group in groups {
    every member in group { side.has(member) == side.has(group[0]) }
  }
}

pub spec fn is_listed(groups: [List<Char>], character: Char) -> Bool {
  any group in groups { group.has(character) }
}

pub fn LookAlikes.representative(self, character: Char) -> Char {
  @representatives.get(character) else character
}

// Two spellings have the same key if they differ only by look-alikes.
pub fn LookAlikes.key(self, folded: [Char]) -> List<Char> {
  claim result.size == folded.size
  claim every at in 0..folded.size { result[at] == @representative(folded[at]) }

  folded.map(character => @representative(character))
}

fn LookAlikes.merge(edit self, a: Char, b: Char) {
  claim every other: Char {
    @representative(other)
      == if (old self).representative(other) == (old self).representative(b) {
        (old self).representative(a)
      } else {
        (old self).representative(other)
      }
  }

  kept = @representative(a)
  replaced = @representative(b)
  for _, edit chosen in @representatives {
    if chosen == replaced { chosen = kept }
  }

  @representatives[replaced] = kept
}

// `b` is `a` with any of its characters swapped for others from the same group.
pub spec fn is_substitution(groups: [List<Char>], a: [Char], b: [Char]) -> Bool {
  a.size == b.size and every at in 0..a.size {
    a[at] == b[at] or any group in groups { group.has(a[at]) and group.has(b[at]) }
  }
}

pub proof fn one_key_means_linked(
  look_alikes: LookAlikes,
  groups: [List<Char>],
  a: [Char],
  b: [Char],
  side: [Char],
) {
  require look_alikes.changes_only(groups) and look_alikes.keeps_apart(groups)
  require look_alikes.key(a) == look_alikes.key(b)

  claim a.size == b.size
  claim every at in 0..a.size {
    a[at] == b[at] or (is_listed(groups, a[at]) and is_listed(groups, b[at]))
  }

  claim if splits_no_group(side, groups) {
    every at in 0..a.size { side.has(a[at]) == side.has(b[at]) }
  }

  // This step saves a long search.
  prove every at in 0..a.size { look_alikes.key(a)[at] == look_alikes.key(b)[at] }
}
