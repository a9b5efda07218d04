// Reads what's in a center's shared folder and its store.
//
// The store has a numbered folder for each batch of withdrawals, in which files keep their shared
// paths. So a file's location says where it belongs, and no index can fall out of step with it.
import codec
import file_details
import io
import sha256
import ./access { Access, access_of }
import ./centers { Center }
import ./files {
  File, Inventory, batch_number, file_name_of, private_folder, shared_folder, store_folder,
  unfinished_marker,
}
import ./recognition { KnownWords }

pub fn take_inventory(center: Center) -> Inventory {
  take_inventory_with(center, KnownWords.of(center.register))
}

// A folder that can't be read fails the survey, since it might hold a restricted image.
pub fn take_inventory_with(center: Center, known: KnownWords) -> Inventory {
  var inventory = Inventory {
    has_unfinished_apply: center.folder.exists(unfinished_marker),
    is_store_exposed: is_store_exposed(center),
  }

  if inventory.has_unfinished_apply { sync_folders(center) }
  draft_name = if inventory.has_unfinished_apply { center.draft_name() } else { none }
  for entry in center.folder.walk(shared_folder, _ => true) {
    match entry.stat.kind {
      :file if is_draft(entry, draft_name) => inventory.drafts.push("{shared_folder}/{entry.name}")
      :file if known.read_placeholder(center.folder, shared_folder, entry) is some(words) =>
        inventory.placeholders[entry.name] = words
      :file => inventory.files.push(File(entry.name, entry.stat.size))
      :folder if is_draft_folder(center, entry, draft_name) =>
        inventory.drafts.push("{shared_folder}/{entry.name}")
      :folder => { inventory.folders.add(entry.name) }
      else => { inventory.links.add(entry.name) }
    }
  }

  var stored = List<File>()
  for entry in center.folder.walk(store_folder, _ => true) {
    if entry.stat.kind is :folder { continue }
    if is_draft(entry, draft_name) {
      inventory.drafts.push("{store_folder}/{entry.name}")
    } else if entry.stat.kind is :file
        and entry.name.cut('/') is (top, some(path))
        and batch_number(top) is some(batch) {
      is_placeholder = known.read_placeholder(center.folder, store_folder, entry) is not none
      stored.push(File(path, entry.stat.size, batch, is_placeholder))
    } else {
      inventory.strays.push("{store_folder}/{entry.name}")
    }
  }

  stored.sort_by(file => file.batch.map(batch => -batch) else panic("a stored file has a batch"))
  inventory.files.append(stored)
  inventory
}

// Staff may share the private folder through its group, but nobody else should get in.
fn is_store_exposed(center: Center) -> Bool {
  details = file_details.metadata_in(center.folder, private_folder)
    else fail center.folder.error(private_folder, :missing)
  (details.mode & 0o007) != 0
}

// A run that was killed may have made a move that can be seen, but that a power cut would undo.
fn sync_folders(center: Center) {
  claim never uses files except [files.read, io.Folder.sync_all]

  for root in [store_folder, shared_folder] {
    below = center.folder.walk(root, _ => true).filter(entry => entry.stat.kind is :folder)
    center.folder.sync_all(below.map(entry => "{root}/{entry.name}") + [root])
  }
}

fn is_draft(entry: io.Entry, draft_name: Str?) -> Bool {
  entry.stat.kind is :file and file_name_of(entry.name) == draft_name
}

fn is_draft_folder(center: Center, entry: io.Entry, draft_name: Str?) -> Bool {
  file_name_of(entry.name) == draft_name
    and center.folder.list_names("{shared_folder}/{entry.name}").is_empty()
}

// Leaves out the paths that have no folder in the shared folder.
pub fn access_to_folders(center: Center, paths: Set<Text>) -> Map<Text, Access> {
  var found = Map<Text, Access>()
  for path in paths {
    folder = center.folder.subfolder("{shared_folder}/{path}") catch io.Error {
      reason: :missing | :not_folder | :link,
      ..,
    } {
      continue
    }

    found[path] = access_of(folder)
  }

  found
}

pub fn is_store_empty(center: Center) -> Bool { center.folder.list_names(store_folder).is_empty() }

pub fn next_batch(center: Center) -> Int {
  1 + (center.folder.list_names(store_folder).filter_map(name => batch_number(name)).max() else 0)
}

pub fn digest_of(center: Center, file: File) -> Text {
  var hash = sha256.Sha256.new()
  center.folder.open(file.location()).read_with(chunk => hash.add(chunk))
  codec.hex(hash.digest())
}

pub fn with_digests(center: Center, take files: List<File>) -> List<File> {
  claim if succeeds {
    result.size == (old files).size and every index, file in result {
      file.place == (old files)[index].place and file.digest is not none
    }
  }

  for edit file in files {
    if file.digest is none { file.digest = digest_of(center, file) }
  }

  files
}

pub fn each_line(center: Center, file: File, visit: fn([u8])) {
  center.folder.open(file.location()).each_line(line => visit(line))
}
