// The files in a center's shared folder and its store, as plain values.
import codec
import sha256
import unicode

pub const shared_folder = "shared"
pub const private_folder = "private"
pub const store_folder = "private/store"

// This exists from the start of an apply until all of its steps have reached the disk. It holds the
// ending of that apply's draft name.
pub const unfinished_marker = "private/unfinished"

// The store has a numbered folder for each batch of withdrawals.
pub fn batch_number(folder_name: Str) -> Int? {
  number = try u32.of(try folder_name.to_int())
  if "{number}" == folder_name { Int(number) } else { none }
}

// `path` is below the shared folder, such as public/river.jpg. For a file in the store, it's where
// the file came from, and `batch` is the folder of the store that it's in now.
pub type File {
  pub readonly path: Text,
  pub readonly place: Text,  // the path's key
  pub readonly batch: Int?,
  pub readonly size: Int,
  pub readonly is_placeholder: Bool,  // only in the store, since a shared one isn't a File
  pub digest: Text? = none,
}
  claim @place == place_key(@path)

pub fn File.new(path: Str, size: Int, batch: Int? = none, is_placeholder: Bool = false) -> File {
  File { path, place: place_key(path), batch, size, is_placeholder }
}

// What's in the shared folder and the store.
pub data Inventory {
  files: List<File> = [],  // shared ones first, and then the store's, from the newest batch
  folders: Set<Text> = Set(),  // in the shared folder
  placeholders: Map<Text, Text> = Map(),  // the words of those there, which aren't in `files`
  links: Set<Text> = Set(),  // all else there that's neither a file nor a folder
  strays: List<Text> = [],  // what's in the store, but isn't a file in a batch
  drafts: List<Text> = [],  // where a crash has left them, in the center's folder
  has_unfinished_apply: Bool = false,
  is_store_exposed: Bool = false,
}

// The keys of the paths that have a file, in the shared folder or the store.
pub fn Inventory.places(self) -> Set<Text> {
  claim every place in result {
    any file in @files { file.place == place }
  }

  Set.of(@files.map(file => file.place))
}

// Links are never moved, so these folders can't be emptied.
pub fn Inventory.folders_with_links(self) -> Set<Text> {
  Set.of(@links.keys().flat_map(link => folders_above(link)))
}

// What identical files have in common.
pub data Content { size: Int, digest: Text }

pub fn Content.of(bytes: [u8]) -> Content {
  Content { size: bytes.size, digest: codec.hex(sha256.sha256(bytes)) }
}

// Empty files are all alike, but they aren't copies of each other.
pub fn File.content(self) -> Content? {
  if @size == 0 { return none }
  Content { size: @size, digest: try @digest }
}

pub fn File.is_stored(self) -> Bool { @batch is not none }

// The folder that its path is below now.
pub fn File.root(self) -> Text {
  batch = @batch else return shared_folder
  "{store_folder}/{batch}"
}

// Where it is in the center's folder.
pub fn File.location(self) -> Text { @location_in(@root()) }
pub fn File.location_in(self, root: Str) -> Text { "{root}/{@path}" }

pub fn File.audience(self) -> Str? { audience_of(@path) }

// A file that's in no audience's folder may be seen by any of them.
pub fn audience_of(path: Str) -> Str? {
  (top, rest) = path.cut('/')
  if rest is none { none } else { top }
}

// The folders above a path, from the nearest. The shared folder itself isn't among them.
pub fn folders_above(path: Str) -> List<Text> {
  var folders = List<Text>(), rest = path
  while rest.cut_last('/') is (parent, some(_)) {
    folders.push(parent)
    rest = parent
  }

  folders
}

pub fn file_name_of(path: Str) -> Str { path.cut_last('/').1 else path }

expect folders_above("a/b/c.jpg") == ["a/b", "a"] and folders_above("c.jpg") == []

// A path in the form that's compared. People type the catalog's paths, and disks differ over case,
// accents and slashes.
pub fn place_key(path: Str) -> Text {
  unicode.name_key(path)
    .replace("\\", "/")
    .split('/')
    .filter(part => part is not "" | ".")
    .join("/")
}

expect place_key("./Public\\Cafe\u{301}//A.JPG") == "public/café/a.jpg"
