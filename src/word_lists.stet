// Loads a policy's lists of words. Each word is kept as a key, from `LookAlikes.key`.
import ./config { Config }
import ./dictionary { Dictionary }
import ./folding
import ./look_alikes { LookAlikes }
import ./scoring
import ./word_search { WordSearch }

pub type WordLists {
  // The words of every list, with their costs. Each is banned as a whole password.
  pub readonly words: Dictionary,
  // A search for those that are also banned inside a longer password.
  pub readonly banned_anywhere: WordSearch,
}

// Both have the listed words and no others, and a word costs the least that any of its lists says.
pub spec fn WordLists.are_loaded_from(self, config: Config, look_alikes: LookAlikes) -> Bool {
  (every key: [Char] {
    @words.has(key) == any list in config.banned { lists(list.words, look_alikes, key) }
  })
    and (every key: [Char] {
      @banned_anywhere.has(key) == lists_anywhere(config.banned, look_alikes, key)
    })
    and every key: [Char] {
      if @words.cost_of(key) is some(cost) {
        is_least_cost(cost, config, config.banned.size, look_alikes, key)
      }
    }
}

pub spec fn WordLists.has(self, key: [Char], scope: config.Scope) -> Bool {
  @words.has(key) and (scope == :whole or @banned_anywhere.has(key))
}

// Only the first `count` lists are looked at.
spec fn is_least_cost(
  cost: Int,
  config: Config,
  count: Int,
  look_alikes: LookAlikes,
  key: [Char],
) -> Bool {
  require 0 <= count <= config.banned.size

  (any at in 0..count {
    lists(config.banned[at].words, look_alikes, key)
      and cost == (config.banned[at].cost else config.costs.word)
  })
    and every at in 0..count {
      if lists(config.banned[at].words, look_alikes, key) {
        cost <= (config.banned[at].cost else config.costs.word)
      }
    }
}

spec fn is_key_of(word: Str, look_alikes: LookAlikes, key: [Char]) -> Bool {
  any spelling in folding.spellings(word) { look_alikes.key(spelling) == key }
}

pub spec fn lists(words: [config.Word], look_alikes: LookAlikes, key: [Char]) -> Bool {
  any word in words { is_key_of(word, look_alikes, key) }
}

pub spec fn lists_anywhere(
  banned: [config.WordList],
  look_alikes: LookAlikes,
  key: [Char],
) -> Bool {
  any list in banned {
    list.scope == :anywhere and lists(list.words, look_alikes, key)
  }
}

pub fn WordLists.new(config: Config, look_alikes: LookAlikes) -> WordLists {
  claim result.are_loaded_from(config, look_alikes)
  claim every list in config.banned {
    every word in list.words { result.has(look_alikes.key(folding.fold(word)), list.scope) }
  }

  var words = Dictionary.new(), anywhere_keys = Set<List<Char>>()
  for at, list in config.banned {
    invariant every key: [Char] {
      words.has(key) == any i in 0..at { lists(config.banned[i].words, look_alikes, key) }
    }

    invariant every key: [Char] {
      if words.cost_of(key) is some(least) { is_least_cost(least, config, at, look_alikes, key) }
    }

    invariant every i in 0..at {
      every word in config.banned[i].words {
        words.has(look_alikes.key(folding.fold(word)))
          and (config.banned[i].scope == :whole
            or anywhere_keys.has(look_alikes.key(folding.fold(word))))
      }
    }

    invariant every key: [Char] {
      anywhere_keys.has(key) == any i in 0..at {
        config.banned[i].scope == :anywhere and lists(config.banned[i].words, look_alikes, key)
      }
    }

    cost = list.cost else config.costs.word
    add_list(list, cost, look_alikes, edit words, edit anywhere_keys)
  }

  WordLists { words, banned_anywhere: WordSearch.new(anywhere_keys) }
}

fn add_list(
  list: config.WordList,
  cost: scoring.Bits,
  look_alikes: LookAlikes,
  edit words: Dictionary,
  edit anywhere_keys: Set<List<Char>>,
) {
  claim every key: [Char] {
    words.gained(old words, key, cost, lists(list.words, look_alikes, key))
  }

  claim every key: [Char] {
    anywhere_keys.has(key)
      == ((old anywhere_keys).has(key)
        or (list.scope == :anywhere and lists(list.words, look_alikes, key)))
  }

  claim every word in list.words {
    lists(list.words, look_alikes, look_alikes.key(folding.fold(word)))
  }

  for at, word in list.words {
    // Both have gained the keys of the words so far, and nothing else.
    invariant every key: [Char] {
      words.gained(old words, key, cost, any i in 0..at {
        is_key_of(list.words[i], look_alikes, key)
      })
    }

    invariant every key: [Char] {
      anywhere_keys.has(key)
        == ((old anywhere_keys).has(key)
          or (list.scope == :anywhere
            and any i in 0..at { is_key_of(list.words[i], look_alikes, key) }))
    }

    invariant every i in 0..at {
      is_key_of(list.words[i], look_alikes, look_alikes.key(folding.fold(list.words[i])))
    }

    keys = keys_of(word, look_alikes)
    words.add_all(keys, cost)
    if list.scope == :anywhere { anywhere_keys.extend(keys) }
  }
}

fn keys_of(word: Str, look_alikes: LookAlikes) -> List<List<Char>> {
  claim every key: [Char] { result.has(key) == is_key_of(word, look_alikes, key) }
  claim is_key_of(word, look_alikes, look_alikes.key(folding.fold(word)))

  folding.spellings(word).map(spelling => look_alikes.key(spelling))
}
