fn mentions(text: Str, name: Name) -> Bool { Names.of([name]).appear_in(text) }

test "a name is found however a file name or a catalog writes it" {
  text = each(
    "Mary Napa",
    "MARY NAPA, 1998",
    "Napa, Mary",
    "Mary K. Napa",
    "public/mary_napa-02.jpg",
    "napa/mary/1.jpg",
    "IMGMaryNapa2.jpg",
    "marynapaportrait.jpg",
    "napamary.tif",
    "mary-napas-portrait.jpg",
    "Mary%20Napa.png",
    "Máry Na\u{301}pa",
    "Ma\u{200b}ry Ｎａｐａ",
  )
  expect mentions(text, "Mary Napa")
  expect not Names.of(["Mary Napa"]).mask(text).lower_ascii().contains("ry")
}

test "punctuation and underlined letters in a name are optional" {
  expect mentions("obrien_pat.jpg", "Pat O'Brien")
  expect mentions("Pat O\u{2bc}Brien", "Pat OBrien")
  expect mentions("mcdonald-jo", "Jo McDonald")
  expect mentions("tjanpi-kunmanara.jpg", "Kunmaṉara")
}

test "other people and ordinary words aren't mistaken for a name" {
  expect not mentions(each("Mary Smith", "Tom Napa", "Rosemary Napaljarri", ""), "Mary Napa")
  expect not mentions("annual-banner.jpg", "Ann")
}

test "only the name is masked" {
  names = Names.of(["Mary Napa", "Ann"])
  expect names.mask("public/MaryNapa_and_ann-banner.jpg") == "public/******_and_***-banner.jpg"
  expect names.mask("Napa, Mary (é)") == "***, *** (é)"
}

test "a name that masking another brings together is masked too" {
  expect Names.of(["Bo", "Lena"]).mask("le bo na") == "***"
}

test "a name needs a letter" { expect Name.of(each("", " ", "12", "***")) is none }

test "any name is found among any other words" (name: Name, before: Text, after: Text) {
  text = "{before} {name} {after}"
  expect mentions(text, name)
  expect not mentions(Names.of([name]).mask(text), name)
}

test "every one of several names is masked" (names: List<Name>, between: Text) {
  masked = Names.of(names).mask(names.join(" {between} "))
  for name in names { expect not mentions(masked, name) }
}
