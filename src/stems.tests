fn is_like(path: Str, covered: Str) -> Bool {
  var stems = Stems.new()
  stems.add(covered, 0)
  stems.requests_like(path).has(0)
}

test "a name is like a stem that it has, in any case and folder" {
  path = each("water", "a/WATER.png", "Water-300x200.jpg", "thumb_water.jpg", "water.tif.jpg")
  expect is_like(path, each("members/water.tif", "Water"))
  expect is_like("waterhole-water.jpg", "water.tif") and is_like("old a.b.c 2.jpg", "a.b.c.tif")
  expect is_like("CAFE\u{301}-2.jpg", "café.tif") and is_like("STRASSE.jpg", "straße.tif")
}

test "a name isn't like a stem that a letter or a digit touches, or that's elsewhere in its path" {
  path = each("waterhole.jpg", "2water.jpg", "water2.jpg", "éwater.jpg", "water/1.jpg", "a.water")
  expect not is_like(path, "water.tif")
}

test "a stem under four characters doesn't count" {
  short = each("sun", "été", "e\u{301}te\u{301}", "maß", "")
  expect not is_like("{short}-150.jpg", "{short}.tif")
  expect is_like("1998-150.jpg", "1998.tif")
}

table Piece | text: Str {
  word      | "ab"
  capital   | "AB"
  digit     | "1"
  hyphen    | "-"
  dot       | "."
}

fn text_of(pieces: [Piece]) -> Text { pieces.map(piece => piece.text).join("") }

test "names are alike exactly when a plain search says so" (
  before: [Piece; 2],
  covered: [Piece; 3],
  after: [Piece; 2],
) {
  sought = text_of(covered).lower_ascii()
  name = text_of(before[..each(0..=2)]) + text_of(covered) + text_of(after[..each(0..=2)])
  padded = "-{name.lower_ascii()}-"
  var is_found = false
  for at in 1..padded.size - sought.size {
    if padded[at..].starts_with(sought)
        and padded[at - 1] is '-' | '.'
        and padded[at + sought.size] is '-' | '.' {
      is_found = true
    }
  }

  expect is_like("{name}.jpg", "{text_of(covered)}.tif") == (is_found and sought.size >= 4)
}
