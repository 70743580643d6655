// A keyboard layout, and which of its keys touch.
import ./folding

pub data Row {
  keys: Text,
  // What the same keys type with Shift. Letters needn't be listed, since case is ignored.
  shifted: Text = "",
  // How far the row's first key is from the left, in quarters of a key.
  indent: u8 = 0,
}
  where shifted.is_empty() or shifted.char_count() == keys.char_count(),
    "needs as many shifted characters as keys"

pub const us_qwerty: List<Row> = [
  Row { keys: "`1234567890-=", shifted: "~!@#$%^&*()_+" },
  Row { keys: `qwertyuiop[]\`, shifted: "QWERTYUIOP\{}|", indent: 6 },
  Row { keys: "asdfghjkl;'", shifted: `ASDFGHJKL:"`, indent: 7 },
  Row { keys: "zxcvbnm,./", shifted: "ZXCVBNM<>?", indent: 9 },
]

const quarters_per_key = 4

data Place { row: Int, left: Int }

// A character can be on several keys, as a digit is on a keyboard with a number pad.
pub type Keyboard { places: Map<Char, List<Place>> }

// A key stands for its letter in any case, or its digit in any script.
fn key_label(character: Char) -> Char { folding.with_plain_digit(folding.without_case(character)) }

// One of the layer's first `count` keys is at this place, and types this folded character.
spec fn layer_has(layer: [Char], count: Int, first: Place, folded: Char, place: Place) -> Bool {
  count <= layer.size and place.row == first.row and any column in 0..count {
    key_label(layer[column]) == folded and place.left == first.left + 4 * column
  }
}

spec fn row_has(row: Row, folded: Char, place: Place) -> Bool {
  first = Place { row: place.row, left: row.indent }
  layer_has(row.keys.char_list(), row.keys.char_list().size, first, folded, place)
    or layer_has(row.shifted.char_list(), row.shifted.char_list().size, first, folded, place)
}

spec fn Keyboard.has(self, folded: Char, place: Place) -> Bool {
  @places.get(folded) is some(places) and places.has(place)
}

// Each character is on the keys that the rows give it, and on no others.
pub spec fn Keyboard.is_laid_out_as(self, rows: [Row]) -> Bool {
  opaque

  every folded: Char {
    every place: Place {
      @has(folded, place)
        == (0 <= place.row < rows.size and row_has(rows[place.row], folded, place))
    }
  }
}

pub fn Keyboard.new(rows: [Row]) -> Keyboard {
  claim result.is_laid_out_as(rows)

  var keyboard = Keyboard { places: Map() }
  for index, row in rows {
    first = Place { row: index, left: row.indent }
    keyboard.add_layer(row.keys.char_list(), first)
    keyboard.add_layer(row.shifted.char_list(), first)
  }

  keyboard
}

fn Keyboard.add_layer(edit self, layer: [Char], first: Place) {
  claim every folded: Char {
    every place: Place {
      @has(folded, place)
        == ((old self).has(folded, place) or layer_has(layer, layer.size, first, folded, place))
    }
  }

  for column, character in layer {
    invariant every folded: Char {
      every place: Place {
        @has(folded, place)
          == ((old self).has(folded, place) or layer_has(layer, column, first, folded, place))
      }
    }

    key = Place { ..first, left: first.left + column * quarters_per_key }
    @places.get_or_insert(key_label(character), []).push_unique(key)
  }
}

// Whether the characters are on one key, or on keys that share an edge or a corner.
pub fn Keyboard.are_neighbors(self, a: Char, b: Char) -> Bool {
  claim result == any first: Place {
    any second: Place {
      @has(key_label(a), first)
        and @has(key_label(b), second)
        and -1 <= first.row - second.row <= 1
        and -4 <= first.left - second.left <= 4
    }
  }

  a_places = @places.get(key_label(a)) else return false
  b_places = @places.get(key_label(b)) else return false
  a_places.any(first => b_places.any(second => touches(first, second)))
}

fn touches(a: Place, b: Place) -> Bool {
  (a.row - b.row).abs() <= 1 and (a.left - b.left).abs() <= quarters_per_key
}
