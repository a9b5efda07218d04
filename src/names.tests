import ./letters { is_letter }

fn mentions(text: Str, name: Name) -> Bool { Names.of([name]).appear_in(text) }

test "a name is found however a file name or a catalog writes it" {
  text = each(
    "Mary Napa",
    "MARY NAPA, 1998",
    "Napa, Mary",
    "Mary K. Napa",
    "public/mary_napa-02.jpg",
    "napa/mary/1.jpg",
    "IMGMaryNapa2.jpg",
    "marynapaportrait.jpg",
    "napamary.tif",
    "mary-napas-portrait.jpg",
    "Mary%20Napa.png",
    "Máry Na\u{301}pa",
    "Ma\u{200b}ry Ｎａｐａ",
  )
  expect mentions(text, "Mary Napa")
  expect not Names.of(["Mary Napa"]).mask(text).lower_ascii().contains("ry")
}

test "punctuation and underlined letters in a name are optional" {
  expect mentions("obrien_pat.jpg", "Pat O'Brien")
  expect mentions("Pat O\u{2bc}Brien", "Pat OBrien")
  expect mentions("mcdonald-jo", "Jo McDonald")
  expect mentions("tjanpi-kunmanara.jpg", "Kunmaṉara")
}

fn expect_a_plain_spelling(letter: Char) {
  name: Name = "Wa{letter}u"
  plain: Name = Letters.of(name).folded
  expect plain.is_ascii() and plain.size > 3
  expect mentions(plain, name) and mentions(name, plain)
}

// These are Latin-1, Latin Extended-A, and the block with Aboriginal languages' underlined letters.
test "a name with any common Latin letter is found in plain letters, and the other way round" {
  (start, end) = each((0xc0, 0x180), (0x1e00, 0x1e96))
  for code in start..end {
    if Char.of(u32(code)) is some(letter) and is_letter(letter) { expect_a_plain_spelling(letter) }
  }
}

test "other people and ordinary words aren't mistaken for a name" {
  expect not mentions(each("Mary Smith", "Tom Napa", "Rosemary Napaljarri", ""), "Mary Napa")
  expect not mentions("annual-banner.jpg", "Ann")
}

test "only the name is masked" {
  names = Names.of(["Mary Napa", "Ann"])
  expect names.mask("public/MaryNapa_and_ann-banner.jpg") == "public/******_and_***-banner.jpg"
  expect names.mask("Napa, Mary (é)") == "***, *** (é)"
}

test "a name that masking another brings together is masked too" {
  expect Names.of(["Bo", "Helena"]).mask("hele bo na") == "***"
}

test "a name needs a letter" { expect Name.of(each("", " ", "12", "***")) is none }

test "any name is found among any other words" (name: Name, before: Text, after: Text) {
  text = "{before} {name} {after}"
  expect mentions(text, name)
  expect not mentions(Names.of([name]).mask(text), name)
}

test "every one of several names is masked" (names: List<Name>, between: Text) {
  masked = Names.of(names).mask(names.join(" {between} "))
  for name in names { expect not mentions(masked, name) }
}

pub const names_in_words: List<List<Text>> = [
  ["mary", "napa"],
  ["mary", "anne", "napa"],
  ["pat", "o", "brien"],
  ["jo", "s", "mc", "donald"],
]

pub table Gap | text: Str {
  nothing     | ""
  space       | " "
  hyphen      | "-"
  underscore  | "_"
  apostrophe  | "'"
  comma       | ", "
}

pub type Casing = lower | upper | capital

// One way to write up to four words: which comes first, each one's case, and what comes before it.
pub data Writing { first: u8, casings: [Casing; 4], gaps: [Gap; 4] }

fn cased(word: Str, casing: Casing) -> Text {
  match casing {
    :lower => word
    :upper => word.upper_ascii()
    :capital => word[..1].upper_ascii() + word[1..]
  }
}

pub fn Writing.of(self, words: [Text]) -> Text {
  var text = ""
  for index in 0..words.size {
    if index > 0 { text.add(@gaps[index].text) }
    text.add(cased(words[(Int(@first) + index) % words.size], @casings[index]))
  }

  text
}

// Staff type a name's words apart, with a space somewhere in it.
pub fn as_recorded(words: [Text], writing: Writing) -> Name {
  var spaced = writing
  spaced.gaps[1] = :space
  for edit gap in spaced.gaps {
    if gap is :nothing { gap = :space }
  }

  spaced.of(words)
}

pub fn letters_of(text: Str) -> Text {
  text.lower_ascii().bytes.filter(byte => byte.is_letter()).utf8_lossy()
}

test "case and punctuation never hide a name" (recorded: Writing, written: Writing) {
  words = each(names_in_words)
  name = as_recorded(words, recorded)
  expect letters_of(Names.of([name]).mask("web/{written.of(words)}-2.jpg")) == "webjpg"
}

test "a name that's run together is found among other letters, in any case" (
  recorded: Writing,
  written: Writing,
  around: [Casing; 2],
) {
  words = each(names_in_words)
  name = as_recorded(words, recorded)
  joined = Writing { ..written, gaps: [:nothing; 4] }.of(words)
  masked = Names.of([name]).mask("web/{cased("qq", around[0])}{joined}{cased("zz", around[1])}.jpg")
  expect letters_of(masked).replace("q", "").replace("z", "") == "webjpg"
}

test "a text that lacks one of a name's words doesn't mention it" (
  recorded: Writing,
  written: Writing,
) {
  words = each(names_in_words)
  expect not mentions(written.of(words[..words.size - 1]), as_recorded(words, recorded))
}

// What a text has between two letters, and whether a reader takes them for one word all the same.
table Joint  | text: Str  | is_one_word: Bool {
  nothing    | ""         | true
  apostrophe | "'"        | true
  curly      | "\u{2019}" | true
  modifier   | "\u{2bc}"  | true
  space      | " "        | false
  hyphen     | "-"        | false
  slash      | "/"        | false
  quote      | " '"       | false
  digit      | "2"        | false
}

const spelled_with: List<Text> = ["o", "d", "ŋ", "я", "l", "é"]

test "a word of a name is found in pieces only if it's long, or was recorded in those pieces" (
  joints: [Joint; 5],
  is_divided: [Bool; 5],
) {
  size = each(2..=6)
  var word = copy spelled_with[0], text = copy spelled_with[0], is_whole = true

  // A name with a space in it has a new word wherever it's divided.
  has_surname = each(false, true)
  for at in 1..size {
    is_recorded_apart = is_divided[at - 1] and not has_surname
    word.add("{if is_recorded_apart { "-" } else { "" }}{spelled_with[at]}")
    text.add("{joints[at - 1].text}{spelled_with[at]}")
    if not (joints[at - 1].is_one_word or is_recorded_apart) { is_whole = false }
  }

  name: Name = if has_surname { "{word} Napa" } else { word }
  expect mentions("Napa, by {text} and me", name) == (is_whole or size > 4)
}
