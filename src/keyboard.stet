// A keyboard layout, and which of its keys touch.
import unicode

pub data Row {
  keys: Text,
  // What the same keys type with Shift. Letters needn't be listed, since case is ignored.
  shifted: Text = "",
  // How far the row's first key is from the left, in quarters of a key.
  indent: u8 = 0,
}
  where shifted.is_empty() or shifted.char_count() == keys.char_count(),
    "needs as many shifted characters as keys"

pub const us_qwerty: List<Row> = [
  Row { keys: "`1234567890-=", shifted: "~!@#$%^&*()_+" },
  Row { keys: `qwertyuiop[]\`, shifted: "QWERTYUIOP\{}|", indent: 6 },
  Row { keys: "asdfghjkl;'", shifted: `ASDFGHJKL:"`, indent: 7 },
  Row { keys: "zxcvbnm,./", shifted: "ZXCVBNM<>?", indent: 9 },
]

const quarters_per_key = 4

data Place { row: Int, left: Int }

// A character can be on several keys, as a digit is on a keyboard with a number pad.
pub type Keyboard { places: Map<Char, List<Place>> }

pub fn Keyboard.new(rows: [Row]) -> Keyboard {
  var places = Map<Char, List<Place>>()
  for index, row in rows {
    for layer in [row.keys, row.shifted] {
      for column, character in layer.char_list() {
        place = Place { row: index, left: row.indent + column * quarters_per_key }
        places.get_or_insert(unicode.fold_char(character), []).push_unique(place)
      }
    }
  }

  Keyboard { places }
}

// Whether the characters are on one key, or on keys that share an edge or a corner.
pub fn Keyboard.are_neighbors(self, a: Char, b: Char) -> Bool {
  a_places = @places.get(unicode.fold_char(a)) else return false
  b_places = @places.get(unicode.fold_char(b)) else return false
  a_places.any(first => b_places.any(second => touches(first, second)))
}

fn touches(a: Place, b: Place) -> Bool {
  (a.row - b.row).abs() <= 1 and (a.left - b.left).abs() <= quarters_per_key
}
