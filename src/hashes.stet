// A polynomial hash. After one pass over some characters, any stretch of them is hashed in one
// step.

// Any base gives the right answers, since a hash only ever rules a stretch out. This one is odd, so
// multiplying by it loses no bits, and is near 2^32 over the golden ratio, so it spreads them well.
const base: u32 = 0x9e37_79b1

pub spec fn hash_of(characters: [Char]) -> u32 {
  last = characters.last() else return 0
  (hash_of(characters[..characters.size - 1]) +% u32(Int(last))) *% base
}

spec fn power(exponent: Int) -> u32 {
  if exponent <= 0 { 1 } else { power(exponent - 1) *% base }
}

// The hash of each beginning of the characters, by its size.
pub fn of_beginnings(characters: [Char]) -> List<u32> {
  claim result.size == characters.size + 1
  claim every size in 0..result.size { result[size] == hash_of(characters[..size]) }

  var hashes = List<u32>.filled(characters.size + 1, 0)
  for at, character in characters { hashes[at + 1] = (hashes[at] +% u32(Int(character))) *% base }
  hashes
}

pub type Hashes { beginnings: List<u32>, powers: List<u32> }
  claim every exponent in 0..@powers.size { @powers[exponent] == power(exponent) }

// Prepares to hash stretches of up to `longest` characters.
pub fn Hashes.new(characters: [Char], longest: Size) -> Hashes {
  claim result.are_of(characters) and result.longest() == longest

  var powers: List<u32> = [1]
  for exponent in 0..longest { powers.push(powers[exponent] *% base) }
  Hashes { beginnings: of_beginnings(characters), powers }
}

pub spec fn Hashes.are_of(self, characters: [Char]) -> Bool {
  @beginnings.size == characters.size + 1
    and every size in 0..@beginnings.size { @beginnings[size] == hash_of(characters[..size]) }
}

pub spec fn Hashes.longest(self) -> Int { @powers.size - 1 }

pub fn Hashes.of_stretch(self, start: Size, size: Size) -> u32 {
  proved require start + size < @beginnings.size and size <= @longest()

  claim every characters: [Char] {
    if @are_of(characters) { result == hash_of(characters[start..][..size]) }
  } by {
    if @are_of(characters) { a_hash_splits(characters, start, size) }
  }

  @beginnings[start + size] -% @beginnings[start] *% @powers[size]
}

proof fn a_hash_splits(characters: [Char], start: Size, size: Size) {
  require start + size <= characters.size

  claim hash_of(characters[start..][..size])
    == hash_of(characters[..start + size]) -% hash_of(characters[..start]) *% power(size)

  if size > 0 {
    a_hash_splits(characters, start, size - 1)
    a_step_keeps_the_difference(
      hash_of(characters[..start + size - 1]),
      hash_of(characters[..start]),
      power(size - 1),
      u32(Int(characters[start + size - 1])),
    )
  }
}

proof fn a_step_keeps_the_difference(whole: u32, before: u32, scale: u32, next: u32) {
  claim (whole -% before *% scale +% next) *% base
    == (whole +% next) *% base -% before *% (scale *% base)
}
