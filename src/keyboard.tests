import ./helpers { as_text }

fn neighbors(rows: [Row], character: Char, candidates: Str) -> Text {
  keyboard = Keyboard.new(rows)
  as_text(candidates.char_list().filter(other => keyboard.are_neighbors(character, other)))
}

const letters_and_digits = "abcdefghijklmnopqrstuvwxyz0123456789"

expect neighbors(us_qwerty, 'g', letters_and_digits) == "bfghtvy"
expect neighbors(us_qwerty, 'Q', letters_and_digits) == "aqw12"
expect neighbors(us_qwerty, '!', letters_and_digits) == "q12"
expect neighbors(us_qwerty, 'é', "eé") == ""

test "keys in a grid touch at their corners too" {
  pad = [Row { keys: "789" }, Row { keys: "456" }, Row { keys: "123" }]
  expect neighbors(pad, '7', "123456789") == "4578"
}

test "a character on two keys has the neighbors of both" {
  expect neighbors([Row { keys: "axbcdxe" }], 'x', "abcde") == "abde"
}

test "a Turkish key is found by its capital" {
  turkish = [Row { keys: "uıo şi," }]
  expect neighbors(turkish, each('u', 'U'), "ıI") == "ıI"
  expect neighbors(turkish, each('ş', 'Ş'), "iİ") == "iİ"
}
