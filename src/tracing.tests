import ./samples { file, lifted_by, terms }

const catalog = Catalog {
  items: [
    Item { id: "river", artists: ["Mary Napa"], files: ["Public/River.JPG"] },
    Item { id: "detail", crop_of: ["RIVER"], files: ["public/detail.jpg"] },
    Item { id: "hills", title: "For Joe West", files: ["public/hills.jpg"] },
    Item { id: "poster", contains: ["detail", "hills"], files: ["public/poster.pdf"] },
    Item {
      id: "opening",
      shows: ["Mary Smith", "Tom Napa", "Joe West"],
      files: ["public/opening.jpg"],
    },
    Item { id: "scan", files: ["members/scan.jpg"] },
    Item { id: "card", contains: ["scan"], files: ["members/card.pdf"] },
  ],
}

fn reached_by(request: Request) -> List<Text> {
  files = [
    file("public/river.jpg", "river"),
    file("public/detail.jpg", "detail"),
    file("public/hills.jpg", "hills"),
    file("public/poster.pdf", "poster"),
    file("public/opening.jpg", "opening"),
    file("members/scan.jpg", "river"),
    file("members/card.pdf", "card"),
    file("members/joe_west.txt", ""),
    file("members/empty.txt", ""),
  ]
  traces = trace([starts_of(request, Captions.of(catalog, files))], catalog, files)
  files
    .filter(found => traces[0].has(place_node(found.path)))
    .map(found => copy found.path.cut('/').1 else panic("each is in a folder"))
}

fn reached(scope: Scope) -> List<Text> { reached_by(Request { terms: terms(scope) }) }

const all_of_the_river: List<Text> = [
  "river.jpg", "detail.jpg", "poster.pdf", "scan.jpg", "card.pdf",
]

test "a work is traced into crops, posters, duplicates and what's made from those" {
  expect reached(Scope { works: ["river"] }) == all_of_the_river
}

test "a crop restricts its source, but a poster doesn't restrict its parts" {
  expect reached(Scope { works: ["detail"] }) == all_of_the_river
  expect reached(Scope { works: ["poster"] }) == ["poster.pdf"]
}

test "portraits are the items that show a person, and not those by or about them" {
  expect reached(Scope { portraits: ["West, Joe"] }) == ["opening.jpg"]
  expect reached(Scope { portraits: ["Mary Napa"] }) == []
}

test "a name is traced from artists, titles, sitters and paths" {
  expect reached(Scope { names: ["Mary Napa"] }) == all_of_the_river
  expect reached(Scope { names: ["Joe West"] })
    == ["hills.jpg", "poster.pdf", "opening.jpg", "joe_west.txt"]
}

test "a row mentions a name in a file's path, even if that file is gone" {
  row = Item { id: "a", files: ["public/mary-napa.tif", "public/1.jpg"] }
  remaining = [file("public/1.jpg", "photo")]
  request = Request { terms: terms(Scope { names: ["Mary Napa"] }) }
  one_row = Catalog { items: [row] }
  traces = trace([starts_of(request, Captions.of(one_row, remaining))], one_row, remaining)
  expect traces[0].has(place_node("public/1.jpg"))
}

test "a lifted request restricts nothing" {
  expect reached_by(Request {
    terms: terms(Scope { works: ["river"] }),
    lifting: lifted_by("Tom Reed"),
  }) == []
}

test "links that go round in a circle are followed once" {
  circle = Catalog {
    items: [Item { id: "a", contains: ["a", "b"] }, Item { id: "b", contains: ["a"] }],
  }

  expect trace([[item_node("a")]], circle, [])[0].size == 2
}

test "only files that could be copies are read" {
  contents = Map.of_pairs<Text, Text>([
    ("public/river.jpg", "river"),
    ("public/same-size.jpg", "hills"),
    ("public/other.jpg", "another size"),
    ("members/scan.jpg", "river"),
    ("members/card.pdf", "card"),
    ("members/card-copy.pdf", "card"),
  ])
  var files = contents.map((path, bytes) => File(path, bytes.size))
  traces =
    trace_and_read([[item_node("river")]], catalog, edit files, unread => contents[unread.path])
  expect files.filter(found => found.digest is none).map(found => found.path)
    == ["public/other.jpg"]
  expect traces[0].has(place_node("members/card-copy.pdf"))
  expect not traces[0].has(place_node("public/same-size.jpg"))
}
