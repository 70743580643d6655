// Finds stretches that repeat an earlier part of the password.
import ./scoring { Bits, Match }

// Two characters recur by chance too often to count, unless they do so at once, as in "abab".
const shortest_distant_repeat = 3

// `keys` has the key of each character, so a repeat in disguise is found too. A repeat may overlap
// what it copies, so "aaaaaa" is one character and one repeat.
pub fn find(keys: [List<Char>], cost: Bits, edit matches: [List<Match>]) {
  find_exact(keys, cost, edit matches)
  if keys.any(key => key.is_empty()) { find_among_visible(keys, cost, edit matches) }
}

// An invisible character or a loose accent has an empty key, and mustn't hide a repeat.
fn find_among_visible(keys: [List<Char>], cost: Bits, edit matches: [List<Match>]) {
  var positions = List<Size>()
  for at, key in keys {
    if not key.is_empty() { positions.push(at) }
  }

  var among_visible = List.filled(positions.size, List<Match>())
  find_exact(positions.map(at => keys[at]), cost, edit among_visible)
  for index, start in positions {
    for found in among_visible[index] {
      matches[start].push(Match {
        kind: :repeat,
        shortest: positions[index + found.shortest - 1] + 1 - start,
        longest: (positions.get(index + found.longest) else keys.size) - start,
        cost,
      })
    }
  }
}

fn find_exact(keys: [List<Char>], cost: Bits, edit matches: [List<Match>]) {
  var longest = List.filled(keys.size, 0)
  for distance in 1..keys.size {
    var length = 0
    for start in reverse distance..keys.size {
      length = if keys[start] == keys[start - distance] { length + 1 } else { 0 }
      longest[start] = max(longest[start], length)
      if distance <= 2 and length >= 2 { matches[start].push(Match.whole(:repeat, 2, cost)) }
    }
  }

  for start, length in longest {
    if length < shortest_distant_repeat { continue }
    matches[start].push(Match {
      kind: :repeat,
      shortest: shortest_distant_repeat,
      longest: length,
      cost,
    })
  }
}
