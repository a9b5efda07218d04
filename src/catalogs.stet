// The catalog that staff keep: a row for each artwork, photograph, crop or poster.
import csv
import unicode
import ./screen { Refusal }

pub const columns: List<Text> = ["id", "title", "artist", "shows", "crop_of", "contains", "files"]

pub data Item {
  id: Text,
  title: Text = "",
  artists: List<Text> = [],
  shows: List<Text> = [],     // the people in the picture
  crop_of: List<Text> = [],   // the ids of what it was cut from
  contains: List<Text> = [],  // the ids of the images in it
  files: List<Text> = [],     // paths in the shared folder
}

// Ids are compared without regard to case.
pub fn id_key(id: Str) -> Text { unicode.name_key(id) }

pub data Catalog { items: List<Item> }

// Returns the ids that no row has.
pub fn Catalog.unknown(self, ids: [Text]) -> List<Text> {
  if ids.is_empty() { return [] }
  known = Set.of(@items.map(item => id_key(item.id)))
  ids.filter(id => not known.has(id_key(id)))
}

// A mistyped column or link would hide a copy, so a catalog that has one is refused.
pub fn Catalog.parse(text: Str) -> Catalog {
  rows = read_rows(text) catch csv.ParseError(error) { fail catalog_refusal(["{error}"]) }
  var problems = List<Text>(), ids = Set<Text>()
  for (line, item) in rows {
    if item.id.is_empty() {
      problems.push("line {line}: it has no id")
    } else if not ids.add(id_key(item.id)) {
      problems.push("line {line}: an earlier row has the id {item.id}")
    }
  }

  for (line, item) in rows {
    for link in item.crop_of + item.contains {
      if not ids.has(id_key(link)) { problems.push("line {line}: no row has the id {link}") }
    }
  }

  if not problems.is_empty() { fail catalog_refusal(problems) }
  Catalog { items: rows.map(((_, item)) => item) }
}

fn catalog_refusal(problems: [Text]) -> Refusal {
  Refusal { lines: problems.map(problem => "catalog.csv: {problem}") }
}

// Returns each item with its line number.
fn read_rows(text: Str) -> List<(Int, Item)> {
  var reader = csv.named_reader(text, ',')
  reader.rename_columns(name => name.trim().lower_ascii())
  missing = columns.filter(column => not reader.names.has(column))
  if not missing.is_empty() {
    fail catalog_refusal(missing.map(column => "there's no column called {column}"))
  }

  var rows = List<(Int, Item)>()
  while reader.next() {
    if reader.row.all(each_cell => each_cell.is_blank()) { continue }
    item = Item {
      id: cell(reader, "id"),
      title: cell(reader, "title"),
      artists: entries(reader, "artist"),
      shows: entries(reader, "shows"),
      crop_of: entries(reader, "crop_of"),
      contains: entries(reader, "contains"),
      files: entries(reader, "files"),
    }

    rows.push((reader.line, item))
  }

  rows
}

fn cell(reader: csv.Reader, column: Str) -> Text {
  unicode.trim(reader.get(column) else panic("the columns have been checked"))
}

// A cell lists its entries with semicolons between them, or one to a line.
fn entries(reader: csv.Reader, column: Str) -> List<Text> {
  unicode
    .split_where(cell(reader, column), c => c is ';' | '\n')
    .map(entry => copy unicode.trim(entry))
    .filter(entry => not entry.is_empty())
}
