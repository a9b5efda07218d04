fn is_like(path: Str, covered: Str) -> Bool {
  var stems = Stems.new()
  stems.add(covered, 0)
  stems.requests_like(path).has(0)
}

test "a name is like a stem that it has, in any case and folder" {
  path = each("water", "a/WATER.png", "Water-300x200.jpg", "thumb_water.jpg", "water.tif.jpg")
  expect is_like(path, each("members/water.tif", "Water"))
  expect is_like("waterhole-water.jpg", "water.tif") and is_like("old a.b.c 2.jpg", "a.b.c.tif")
  expect is_like("CAFE\u{301}-2.jpg", "café.tif") and is_like("STRASSE.jpg", "straße.tif")
}

test "a name isn't like a stem that a letter or a digit touches, or that's elsewhere in its path" {
  path = each("waterhole.jpg", "2water.jpg", "water2.jpg", "éwater.jpg", "water/1.jpg", "a.water")
  expect not is_like(path, "water.tif")
}

test "a stem under four characters doesn't count" {
  short = each("sun", "été", "e\u{301}te\u{301}", "maß", "")
  expect not is_like("{short}-150.jpg", "{short}.tif")
  expect is_like("1998-150.jpg", "1998.tif")
}

test "spaces and punctuation count only in a stem with under four letters and digits" {
  expect is_like(
    each("Big River 2.jpg", "b.i.g–river.jpg"),
    each("bigriver.tif", "(Big_River).tif"),
  )
  expect is_like("ETE\u{301}1-150.jpg", "eté 1.tif")
  expect is_like("a.b.c-150.jpg", "a.b.c.tif") and not is_like("a-b-c-150.jpg", "a.b.c.tif")
  expect not is_like("mass.jpg", "maß!.tif")
}

table Piece | text: Str {
  word      | "ab"
  capital   | "AB"
  digit     | "1"
  hyphen    | "-"
  dot       | "."
  space     | " "
}

fn text_of(pieces: [Piece]) -> Text { pieces.map(piece => piece.text).join("") }

fn letters_and_digits(text: Str) -> Text { text.replace("-", "").replace(".", "").replace(" ", "") }

// Tries every stretch of the name that has no letter or digit touching it.
fn plain_search(name: Str, stem: Str) -> Bool {
  sought = stem.lower_ascii()
  padded = "-{name.lower_ascii()}-"
  for start in 1..padded.size {
    for end in start..padded.size {
      if padded[start - 1] is not '-' | '.' | ' ' or padded[end] is not '-' | '.' | ' ' { continue }
      stretch = padded[start..end]
      if sought.size >= 4 and stretch == sought { return true }
      bare = letters_and_digits(sought)
      if bare.size >= 4 and letters_and_digits(stretch) == bare { return true }
    }
  }

  false
}

test "names are alike exactly when a plain search says so" (
  before: [Piece; 2],
  covered: [Piece; 4],
  after: [Piece; 2],
) {
  stem = text_of(covered[..each(3, 4)])
  upload = each(stem, letters_and_digits(stem), stem.replace(" ", "-"), stem.replace("b", "-b"))
  name = text_of(before[..each(0..=2)]) + upload + text_of(after[..each(0..=2)])
  expect is_like("{name}.jpg", "{stem}.tif") == plain_search(name, stem)
}
