// The files in a center's shared folder and its store, as plain values.
import unicode

// `path` is below the shared folder, such as public/river.jpg. For a file in the store, it's where
// the file came from, and `batch` is the folder of the store that it's in now.
pub data File { path: Text, batch: Int? = none, size: Int, digest: Text? = none }

// What identical files have in common.
pub data Content { size: Int, digest: Text }

// Empty files are all alike, but they aren't copies of each other.
pub fn File.content(self) -> Content? {
  if @size == 0 { return none }
  Content { size: @size, digest: try @digest }
}

pub fn File.is_stored(self) -> Bool { @batch is not none }

// A file that's in no audience's folder may be seen by any of them.
pub fn File.audience(self) -> Str? {
  (top, rest) = @path.cut('/')
  if rest is none { none } else { top }
}

// A path in the form that's compared. People type the catalog's paths, and disks differ over case,
// accents and slashes.
pub fn place_key(path: Str) -> Text {
  unicode.name_key(path)
    .replace("\\", "/")
    .split('/')
    .filter(part => part is not "" | ".")
    .join("/")
}

expect place_key("./Public\\Cafe\u{301}//A.JPG") == "public/café/a.jpg"
