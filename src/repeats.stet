// Finds stretches that repeat an earlier part of the password.
import ./scoring { Bits, Match }

// Two characters recur by chance too often to count, unless they do so at once, as in "abab".
const shortest_distant_repeat = 3

// `keys` has the key of each character, so a repeat in disguise is found too. A repeat may overlap
// what it copies, so "aaaaaa" is one character and one repeat.
pub fn find(keys: [List<Char>], cost: Bits, edit matches: [List<Match>]) {
  var longest = List.filled(keys.size, 0)
  for distance in 1..keys.size {
    var length = 0
    for start in reverse distance..keys.size {
      length = if keys[start] == keys[start - distance] { length + 1 } else { 0 }
      longest[start] = max(longest[start], length)
      if distance <= 2 and length >= 2 { matches[start].push(Match.whole(:repeat, 2, cost)) }
    }
  }

  for start, length in longest {
    if length < shortest_distant_repeat { continue }
    matches[start].push(Match {
      kind: :repeat,
      shortest: shortest_distant_repeat,
      longest: length,
      cost,
    })
  }
}
