// Compares the library with a plain model under drawn policies. The words, look-alikes, keyboard,
// costs and user all vary. The model calls none of the library's code, and folds by its own table.
import random { Rng }
import ./config { Config, Costs, WordList }
import ./helpers { as_text, draw_text }
import ./keyboard { Row }
import ./model { is_model_date, is_spelling_of }
import ./policy { Policy }
import ./scoring { Kind }

const letters = "abcsABSéÉáｂабвБ".char_list()
const symbols = "0129١@!€-".char_list()
const invisible = '\u{200b}'

table lower(character: Char) -> Char {
  'É'  => 'é'
  'Б'  => 'б'
  else => character.lower_ascii()
}

table folded(character: Char) -> Text {
  'é' or 'É' => "e"
  'á'        => "a"
  'ｂ'       => "b"
  '١'        => "1"
  'ß'        => "ss"
  '\u{200b}' => ""
  else       => "{lower(character)}"
}

// The user was born on 2019-01-02.
data World { config: Config, first_name: Text, last_name: Text }

fn World.details(self) -> List<Text> { ["{@first_name} {@last_name}", "2019-01-02"] }

// Replaces each character with the least one that a chain of groups links it to.
fn World.key(self, text: Str) -> Text {
  groups = @config.look_alikes.map(group => group.char_list().map(folded).join("").char_list())
  var key = ""
  for character in text.char_list().map(folded).join("").char_list() {
    var linked: List<Char> = [character]
    for _ in groups {
      for group in groups {
        if group.any(member => linked.has(member)) { linked.extend(group) }
      }
    }

    key.push_char(linked.min() else character)
  }

  key
}

fn World.is_banned(self, password: Str) -> Bool {
  key = @key(password)
  @config.banned.any(list => list.words.any(word => {
    if list.scope == :whole { key == @key(word) } else { key.contains(@key(word)) }
  }))
}

fn on_key(character: Char) -> Char {
  if character == '١' { '1' } else { lower(character) }
}

// The row and the left edge of each key that types the character.
fn World.places(self, character: Char) -> List<(Int, Int)> {
  var places = List<(Int, Int)>()
  for y, row in @config.keyboard {
    for x, unshifted in row.keys.char_list() {
      shifted = row.shifted.char_list().get(x) else unshifted
      if [on_key(unshifted), on_key(shifted)].has(on_key(character)) {
        places.push((y, 4 * x + row.indent))
      }
    }
  }

  places
}

fn World.touch(self, a: Char, b: Char) -> Bool {
  @places(a).any(p => @places(b).any(q => -1 <= p.0 - q.0 <= 1 and -4 <= p.1 - q.1 <= 4))
}

fn is_run(piece: [Char], follows: fn(Char, Char) -> Bool) -> Bool {
  for at in 1..piece.size {
    if not follows(piece[at - 1], piece[at]) { return false }
  }

  piece.size >= 3
}

// One that folds to none is left out, and one that folds to several stays as it is.
fn once_folded(piece: [Char]) -> Text {
  piece.map(character => if character == 'ß' { "ß" } else { folded(character) }).join("")
}

// Tries each character both as typed and folded.
fn is_disguised_run(piece: [Char], follows: fn(Char, Char) -> Bool) -> Bool {
  visible = piece.filter(character => character != invisible)
  var ends = List<Char>()
  for at, plain in once_folded(piece).char_list() {
    ends = [visible[at], plain].filter(next => at == 0 or ends.any(last => follows(last, next)))
  }

  visible.size >= 3 and not ends.is_empty()
}

fn is_step(a: Char, b: Char) -> Bool {
  ["abc", "абв", "0123456789"].any(order => order.contains("{lower(a)}{lower(b)}"))
}

fn is_repeat(before: [Text], piece: [Text]) -> Bool {
  all = before + piece
  for earlier in 0..before.size {
    counts = piece.size >= 3 or (piece.size == 2 and before.size - earlier <= 2)
    if counts and all[earlier..earlier + piece.size] == piece { return true }
  }

  false
}

// The same, but by letters, so that it doesn't matter how they're divided into characters.
fn is_respelled_repeat(before: [Text], piece: [Text]) -> Bool {
  if piece[0].is_empty() { return false }
  visible = piece.count(key => not key.is_empty())
  earlier = before.join("").char_list()
  copied = piece.join("").char_list()
  for at in 0..earlier.size {
    counts = visible >= 3 or (visible == 2 and earlier.size - at <= copied.size)
    if counts and (earlier + copied)[at..at + copied.size] == copied { return true }
  }

  false
}

// Every piece that the password could be made of.
fn World.pieces(self, password: [Char]) -> List<scoring.Piece> {
  costs = @config.costs
  keys = password.map(character => @key("{character}"))
  words =
    @config.banned.flat_map(list => list.words.map(word => (@key(word), list.cost else costs.word)))
  long_names = [@first_name, @last_name].filter(name => name.char_count() >= 3)
  own = (@details() + long_names + ["{@first_name}{@last_name}", "2019", "20190102"]).map(
    spelling => @key(spelling)
  )

  var pieces = List<scoring.Piece>()
  for start in 0..password.size {
    for end in start + 1..=password.size {
      piece = password[start..end]
      has_visible_ends = password[start] != invisible and password[end - 1] != invisible
      text = if has_visible_ends { once_folded(piece) } else { as_text(piece) }
      key = keys[start..end].join("")
      var ways = List<(Kind, Int)>()
      if piece.size == 1 { ways.push((:character, costs.character)) }
      for (word, cost) in words {
        if word == key { ways.push((:word, cost)) }
      }

      is_date = is_model_date(text)
      if is_date { ways.push((:date, costs.date)) }
      if own.has(key) or (is_date and is_spelling_of(text, 2019, 1, 2)) {
        ways.push((:detail, costs.detail))
      }

      if text.size == 4 and text.to_u64() is some(1900..=2099) { ways.push((:date, costs.year)) }
      if is_run(piece, (a, b) => @touch(a, b)) {
        ways.push((:keyboard_run, costs.keyboard_run + costs.keyboard_key * piece.size))
      }

      if is_run(piece, is_step) or is_run(piece.reversed(), is_step) {
        ways.push((:sequence, costs.sequence))
      }

      if has_visible_ends and is_disguised_run(piece, (a, b) => @touch(a, b)) {
        ways.push((:keyboard_run, costs.keyboard_run + costs.keyboard_key * text.char_count()))
      }

      if has_visible_ends
          and (is_disguised_run(piece, is_step) or is_disguised_run(piece.reversed(), is_step)) {
        ways.push((:sequence, costs.sequence))
      }

      if is_repeat(keys[..start], keys[start..end])
          or is_respelled_repeat(keys[..start], keys[start..end]) {
        ways.push((:repeat, costs.repeat))
      }

      for (kind, cost) in ways { pieces.push(scoring.Piece { kind, start, end, cost }) }
    }
  }

  pieces
}

fn least_total(pieces: [scoring.Piece], size: Int) -> Int {
  var best: List<Int> = [0]
  for end in 1..=size {
    totals = pieces.filter(piece => piece.end == end).map(piece => best[piece.start] + piece.cost)
    best.push(totals.min() else panic("a lone character is always a piece"))
  }

  best[size]
}

fn draw_world(edit rng: Rng) -> World {
  alphabet = letters + symbols
  costs = Costs {
    character: rng.below(16),
    word: rng.below(16),
    detail: rng.below(16),
    date: rng.below(16),
    year: rng.below(16),
    repeat: rng.below(16),
    sequence: rng.below(16),
    keyboard_run: rng.below(16),
    keyboard_key: rng.below(4),
  }

  var drawn = Config { name: "drawn", min_length: 1, max_length: 64, costs, keyboard: [] }
  for _ in 0..rng.below(4) {
    drawn.banned.push(WordList {
      words: [draw_text(edit rng, alphabet + ['ß'], 1, 5), draw_text(edit rng, ['a', 's'], 2, 3)],
      scope: if rng.below(3) == 0 { :anywhere } else { :whole },
      cost: if rng.below(2) == 0 { none } else { rng.below(16) },
    })
  }

  for _ in 0..rng.below(5) { drawn.look_alikes.push(draw_text(edit rng, alphabet, 0, 3)) }
  for _ in 0..rng.below(5) {
    keys = draw_text(edit rng, alphabet, 4, 4)
    shifted = if rng.below(2) == 0 { "" } else { draw_text(edit rng, alphabet, 4, 4) }
    drawn.keyboard.push(Row { keys, shifted, indent: u8(rng.below(7)) })
  }

  World {
    config: drawn,
    first_name: draw_text(edit rng, letters, 2, 4),
    last_name: draw_text(edit rng, letters, 2, 4),
  }
}

fn pick(edit rng: Rng, texts: [Text]) -> Text { rng.choice(texts) else "" }

// Joins parts that are patterns, or nearly so, and then disguises some of the characters.
fn World.draw_password(self, edit rng: Rng) -> Text {
  var plain = ""
  for _ in 0..=rng.below(3) {
    gap = pick(edit rng, ["", "-", "/", ".", "_", " ", "!"])
    keys = @config.keyboard.map(row => row.keys + row.shifted).join("") + "a"
    part = match rng.below(8) {
      0 => pick(edit rng, @config.banned.flat_map(list => list.words.map(word => "{word}")))
      1 => pick(edit rng, [@first_name, @last_name, "{@first_name}{gap}{@last_name}"])
      2 => pick(edit rng, ["2|1|19", "01|02|2019", "29|2|00", "1900|2|29", "12|31.99"])
        .replace("|", gap)
      3 => pick(edit rng, ["aBc", "cba", "вБа", "0123", "bab", "ß"])
      4 => draw_text(edit rng, keys.char_list(), 3, 5)
      5 => as_text(plain.char_list().first_items(2 + rng.below(4)))
      6 => draw_text(edit rng, ['a', 's', 'ß'], 2, 6)
      else => draw_text(edit rng, letters + symbols, 0, 3)
    }

    plain.add(part)
  }

  var password = ""
  for character in plain.chars {
    group = @config.look_alikes.first_where(each_group => each_group.contains("{character}"))
    password.add(match rng.below(12) {
      0 => "{character}{invisible}"
      1..=3 if group is some(members) => draw_text(edit rng, members.char_list(), 1, 1)
      4 => "{lower(character)}"
      5 | 6 => "{character}".replace("a", "á").replace("b", "ｂ").replace("1", "١")
      else => "{character}"
    })
  }

  password
}

test "bans, pieces and scores match the model's under any policy" (seed: u64) {
  set_time_limit(120s)
  var rng = random.new(seed)
  world = draw_world(edit rng)
  real = Policy.new(world.config)
  for _ in 0..8 {
    password = world.draw_password(edit rng)
    expect real.is_banned(password) == world.is_banned(password)

    score = real.score(password, world.details()) else panic("the password is too long")
    pieces = world.pieces(password.char_list())
    expect (password, score.bits) == (password, least_total(pieces, password.char_count()))
    for piece in score.pieces { expect pieces.has(piece) }
  }
}
