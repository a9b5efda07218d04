import ./names { Writing, as_recorded, letters_of, names_in_words }

fn as_notice(text: Str, name: Name) -> Text { Giveaways.of([name]).mask(text) }

test "a notice gives a name away however two of its words are written" (
  recorded: Writing,
  written: Writing,
) {
  words = each(names_in_words)
  for index, word in words {
    for later in words[index + 1..] {
      masked = as_notice("Ring {written.of([word, later])} now", as_recorded(words, recorded))
      expect letters_of(masked) == "ringnow"
    }
  }
}

test "an initial and the last word are masked in either order, apart or run together" {
  text = each("M. Napa", "Napa, M.", "m_napas", "MNapa", "mnapa", "napam", "'M.' Na'pa", "M Napa M")
  expect letters_of(as_notice("Ring {text} now", "Mary Kame Napa")) == "ringnow"
  expect as_notice("{each("Ŋ", "N")}. Napa", "Ŋalya Napa") == "***. ***"
  expect as_notice("S. O'Brien's", "Sam Obrien") == "***. ***'s"
  expect as_notice("marynapaportrait", "Mary Kame Napa") == "***"
}

test "a mask doesn't bring an initial next to the last word" {
  expect as_notice("For napa napa napa M M", "Mary Kame Napa") == "For napa napa *** *** M"
}

test "a family's other words aren't taken for part of a name" {
  (text, name) = each(
    ("Ring Joe Napa. I'm sorry.", "Mary Napa"),
    ("I'm Napa, from room M, 12 Napa St.", "Mary Napa"),
    ("Ring Joe Napa's family, or the Napas.", "Sam Napa"),
    ("We ask a friend of Joe Napa.", "Ann Napa"),
    ("We cannot show this.", "Ann O'Neil"),
    ("Ring M. Hill, or K. Napa.", "Mary Kame Napa"),
  )
  expect as_notice(text, Name.of(name) else panic("it has a letter")) == text
}
