const header = "id,title,artist,shows,crop_of,contains,files\n"

fn problems(text: Str) -> List<Text> {
  _ = Catalog.parse(text) catch refused { return refused.lines }
  []
}

test "a spreadsheet's export is read, with its own columns and blank rows" {
  catalog = Catalog.parse(
    "\u{feff}Price,ID,Title,Artist,Shows,Crop_of,Contains, Files\r\n"
      + "90,P1,\"Opening, 2020\",,Ann; Joe ;,,w1,\"public/a.jpg\npublic/b.jpg\"\r\n"
      + ",,,,,,,\r\n"
      + "10, W1 ,River,Ann,,,,\r\n"
  )
  expect catalog.items == [
    Item {
      id: "P1",
      title: "Opening, 2020",
      shows: ["Ann", "Joe"],
      contains: ["w1"],
      files: ["public/a.jpg", "public/b.jpg"],
    },
    Item { id: "W1", title: "River", artists: ["Ann"] },
  ]
  expect catalog.unknown(["p1", "P2"]) == ["P2"]
}

test "every broken link and id is reported" {
  expect problems(header + "W1,,,,W9,,\nw1,,,,,W1;W8,\n,River,,,,,\n") == [
    "catalog.csv: line 3: an earlier row has the id w1",
    "catalog.csv: line 4: it has no id",
    "catalog.csv: line 2: no row has the id W9",
    "catalog.csv: line 3: no row has the id W8",
  ]
}

test "a missing column or cell is refused" {
  expect problems(header.replace("contains", "contain"))
    == ["catalog.csv: there's no column called contains"]
  expect problems(each("", header + "W1,River\n", header + "\"W1,,,,,,\n")).size > 0
}

test "a damaged catalog is read or refused" (position: u8, new_byte: u8) {
  var damaged = concat([header, "W1,\"a\",b,c;d,,,x/y\nW2,,,,W1,W1,\n"])
  damaged[Int(position) % damaged.size] = new_byte
  _ = problems(damaged.utf8_lossy())
}
