// What counts as a clash, sharing nothing with the search for one.
part of clashes

// These could be a password's characters.
pub spec fn is_password(characters: [Char]) -> Bool {
  characters.size > 0 and folding.is_joined(characters)
}

pub spec fn fits(policy: Config, characters: [Char]) -> Bool {
  characters.size <= policy.max_length and meets(policy.characters, characters)
}

// The policies clash if this is false.
pub spec fn some_password_fits(configs: [Config]) -> Bool {
  opaque

  any characters: [Char] {
    is_password(characters) and every policy in configs { fits(policy, characters) }
  }
}

// The policies that are named clash by themselves, and wouldn't without any one of them.
pub spec fn are_the_culprits(configs: [Config], names: [Text]) -> Bool {
  opaque

  not some_password_fits(named(configs, names, except: none))
    and every name in names { some_password_fits(named(configs, names, except: name)) }
}

spec fn named(configs: [Config], names: [Text], except: Text?) -> [Config] {
  configs.filter(policy => names.has(policy.name) and except != policy.name)
}

pub spec fn has_distinct_names(configs: [Config]) -> Bool {
  every at in 0..configs.size {
    every earlier in 0..at { configs[earlier].name != configs[at].name }
  }
}
