// Reads and changes a scene's center directly, without the program.
import file_details
import io
import server/scenarios { main_host, read_file }
import ../../placeholders

pub const register_path = "c/private/requests.json"

pub fn backup() -> Text {
  read_file(register_path) else panic("the center has a register")
}

// The files below one of the center's folders, with their contents.
pub fn files_in(folder: Str) -> Map<Text, Text> {
  main_host().edit_disk(disk => {
    var found = Map<Text, Text>()
    for path, contents in disk.files {
      if path.strip_prefix("c/{folder}/") is some(below) { found[below] = contents.utf8_lossy() }
    }

    found
  })
}

pub fn shared_folders() -> List<Text> {
  main_host()
    .run_function(() => io.walk("c/shared", _ => true))
    .filter(entry => entry.stat.kind is :folder)
    .map(entry => "{entry.name}/")
}

pub fn stored_paths() -> List<Text> { files_in("private/store").keys().sorted() }

pub fn without_batch(stored_path: Str) -> Text {
  stored_path.cut('/').1 else panic("it's in a batch")
}

pub fn shown_artworks() -> Map<Text, Text> {
  var shown = files_in("shared")
  shown.retain((_, contents) => not contents.starts_with(placeholders.sentence))
  shown
}

// Each artwork's path and contents, whether it's shared or stored.
pub fn artworks() -> Set<(Text, Text)> {
  Set.of(
    shown_artworks().map((path, contents) => (copy path, copy contents))
      + files_in("private/store").map((path, contents) => (without_batch(path), copy contents))
  )
}

pub fn shown_placeholders() -> Map<Text, Text> {
  var shown = files_in("shared")
  shown.retain((_, contents) => contents.starts_with(placeholders.sentence))
  shown
}

pub fn placeholder_paths() -> List<Text> { shown_placeholders().keys().sorted() }

pub fn words_in(folder: Str) -> Text? { read_file("c/shared/{folder}/WITHHELD.txt") }

pub fn with_notices(notices: [Str]) -> Text {
  placeholders.sentence + notices.map(notice => "{notice}\n").join("")
}

pub fn remove_shared(path: Str) {
  main_host().run_function(() => io.Folder.open_to_edit("c/shared").remove_tree(path))
}

// Unlike one that the disk denies, it can still be listed.
pub fn make_unreadable(path: Str) {
  main_host().run_function(() => {
    file_details.set_metadata(io.Folder.open_to_edit("c/shared"), path, mode: 0o200)
  })
}

pub const elders = 70

pub fn set_group_and_mode(folder: Str, group: Int, mode: Int) {
  main_host().run_function(() => {
    file_details.set_metadata(io.Folder.open_to_edit("c/shared"), folder, mode: mode, group: group)
  })
}

pub fn group_and_mode(folder: Str) -> (Int, Int)? {
  main_host()
    .run_function(() => file_details.metadata_in(io.Folder.open_to_read("c/shared"), folder))
    .map(details => (details.group, details.mode))
}
