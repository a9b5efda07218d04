import ./names { Writing, as_recorded, names_in_words }

fn hints_at(text: Str, person: Name) -> Bool { Hints.of([person]).are_in(Searchable(text)) }

test "two words of a name hint at a person, and so does an initial with the last word" {
  text = each(
    "Mary Kame Napa",
    "Napa, Mary",
    "kame/mary.jpg",
    "KameNapa2.jpg",
    "marynapaportrait.jpg",
    "M_Napa_2019.jpg",
    "Napa, M.",
    "mnapa.tif",
  )
  expect hints_at(text, "Mary Kame Napa")
}

test "one word doesn't hint at a person, and nor does any other initial" {
  text = each("Mary Hill", "Ann Napa", "Kame", "K. Napa", "M. Kame", "Mary N.", "Mia Napa", "")
  expect not hints_at(text, "Mary Kame Napa")
}

test "a hint has the same words as a mention" {
  expect hints_at("mary-jones.jpg", "Mary Napa-Jones")
  expect hints_at("Napa Jones", "Napa-Jones") and not hints_at("N. Jones", "Napa-Jones")
  expect hints_at(each("Ŋ. Napa", "n_napa.jpg"), "Ŋalya Napa")
  expect hints_at("E. Napa", "'Élise' Napa")
}

test "any mention is a hint" (name: Name, before: Text, after: Text) {
  expect hints_at("{before} {name} {after}", name)
}

test "case and punctuation never hide two words of a name" (recorded: Writing, written: Writing) {
  words = each(names_in_words)
  for index, word in words {
    for later in words[index + 1..] {
      expect hints_at("web/{written.of([word, later])}-2.jpg", as_recorded(words, recorded))
    }
  }
}
