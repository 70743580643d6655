// Chooses the policies to name for a clash.
part of clashes

// The names of the policies to blame, in the order that they were given.
pub fn blame(configs: [Config]) -> List<Text> {
  claim result.is_empty() == some_password_fits(configs)
  claim if has_distinct_names(configs) and not result.is_empty() {
    are_the_culprits(configs, result)
  }

  parties = configs.map(each_config => Party {
    name: each_config.name,
    max_length: each_config.max_length,
    rules: CharacterRules.new(each_config.characters),
  })

  prove every characters: [Char] {
    fits_parties(parties, characters)
      == (is_password(characters) and every policy in configs { fits(policy, characters) })
  }

  if not is_clash(parties) { return [] }
  blamed = narrowed(parties)
  prove if blamed.is_empty() { fits_parties(blamed, ['a']) }
  names = blamed.map(party => party.name)
  proof if has_distinct_names(configs) { the_names_are_to_blame(configs, parties, blamed, names) }
  names
}

// Goes from last to first, and leaves out each party that the clash doesn't need.
fn narrowed(parties: [Party]) -> List<Party> {
  proved require not some_password_fits_parties(parties)

  claim not some_password_fits_parties(result)
  claim every party in result {
    any given in parties { identical(party, given) }
  }

  claim every at in 0..result.size { some_password_fits_parties(result.without(at)) }

  var kept = copy parties
  for at in reverse 0..parties.size {
    invariant at <= kept.size and not some_password_fits_parties(kept)
    invariant every party in kept {
      any given in parties { identical(party, given) }
    }

    invariant every later in at..kept.size { some_password_fits_parties(kept.without(later)) }

    spec before = kept
    left_out = kept.remove(at)
    if not is_clash(kept) {
      kept.insert(at, left_out)
      prove identical(kept, before)
    } else {
      prove every later in at..kept.size { some_password_fits_parties(kept.without(later)) } by {
        fewer_parties_are_easier(before, at, later)
      }
    }
  }

  kept
}

proof fn fewer_parties_are_easier(parties: [Party], at: Int, later: Int) {
  require 0 <= at <= later < parties.size - 1,
    some_password_fits_parties(parties.without(later + 1))

  claim some_password_fits_parties(parties.without(at).without(later))
}

spec fn is_party_to(party: Party, policy: Config) -> Bool {
  party.name == policy.name
    and party.max_length == policy.max_length
    and party.rules.written == policy.characters
}

spec fn are_parties_to(parties: [Party], configs: [Config]) -> Bool {
  parties.size == configs.size
    and every at in 0..configs.size { is_party_to(parties[at], configs[at]) }
}

proof fn the_names_are_to_blame(
  configs: [Config],
  parties: [Party],
  blamed: [Party],
  names: [Text],
) {
  require has_distinct_names(configs), are_parties_to(parties, configs)
  require every party in blamed {
    any given in parties { identical(party, given) }
  }

  require names.size == blamed.size, every at in 0..names.size { names[at] == blamed[at].name }
  require not some_password_fits_parties(blamed),
    every at in 0..blamed.size { some_password_fits_parties(blamed.without(at)) }

  claim not names.is_empty() and are_the_culprits(configs, names)

  prove if blamed.is_empty() { fits_parties(blamed, ['a']) }
  prove every party in blamed {
    any policy in configs { is_party_to(party, policy) }
  }

  prove every party in blamed {
    every policy in configs {
      if party.name == policy.name { is_party_to(party, policy) }
    }
  }

  prove every characters: [Char] {
    if is_password(characters)
        and every policy in named(configs, names, except: none) { fits(policy, characters) } {
      fits_parties(blamed, characters)
    }
  }

  prove every at in 0..names.size {
    some_password_fits(named(configs, names, except: names[at]))
  } by {
    prove every characters: [Char] {
      if fits_parties(blamed.without(at), characters) {
        every policy in named(configs, names, except: names[at]) { fits(policy, characters) }
      }
    } by {
      prove every other in 0..blamed.size {
        if other != at {
          characters.size <= blamed[other].max_length
            and meets(blamed[other].rules.written, characters)
        }
      } by {
        prove identical(
          blamed[other],
          blamed.without(at)[if other < at { other } else { other - 1 }],
        )
      }
    }
  }
}
