import ./names { Name }

// With no shorter form to fall back on, these are missed if the pieces lose any word.
fn whole_names(names: [Name]) -> Hints { Hints { patterns: names.map(name => Pattern.of(name)) } }

const fragments: List<Text> = [
  "mary",
  "Mary",
  "M",
  "a",
  "ry",
  "anne",
  "NAPA",
  "na",
  "pa",
  "s",
  "é",
  "\u{301}",
  " ",
  " ",
  ", ",
  "12",
  "'",
  "’",
]

type Fragment = Int where 0 <= it < 18

test "a text that's searched in pieces has the same names as it does whole" (
  drawn: [Fragment; 14],
) {
  text = drawn.map(index => fragments[index]).join("")
  sought = [whole_names(["Mary Napa"]), Hints.of(["Mary Anne Napa"]), whole_names(["Mary"])]
  expect each_appears_in(sought, text, piece_bytes: each(0, 3, 9))
    == sought.map(hints => hints.are_in(Searchable(text)))
}

test "a name is found wherever the pieces are cut" {
  sought = [whole_names(["Mary Napa", "Maree Napan"]), whole_names(["Mary Hill"])]
  text = each(
    "m a r e e n a p a n s",
    "Na-{"1".repeat(40)}-pan, and {"then ".repeat(9)}Maree",
    "m'a'r'y n'a’p''a's",
    "Mary Napa, h 'i'l'l h'i' l'l h'i'l 'l",
    "xmarynapax",
  )
  for piece_bytes in 0..30 {
    expect each_appears_in(sought, "some words {text} more", piece_bytes) == [true, false]
  }
}
