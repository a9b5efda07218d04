// A center's folder, and the register that's saved in it.
import io
import json
import ./catalogs { Catalog }
import ./files { batch_number, private_folder, shared_folder, store_folder, unfinished_marker }
import ./requests { Register }
import ./screen { refusal }

const catalog_file = "catalog.csv"
const register_file = "private/requests.json"

// Other runs wait for as long as this is open.
pub type Center { pub readonly folder: io.Folder, pub readonly register: Register, lock: io.Lock }

// If it were told to wait forever, io would log the center's path, which can't be masked yet.
fn take_turn(folder: io.Folder) -> io.Lock {
  claim before io.Folder.lock(_, limit) { limit != forever }

  var wait = 10s
  loop {
    return folder.lock(wait) catch io.Error { reason: :busy, .. } {
      Log.line("artkeep: waiting for another command to finish")
      wait = 24h
      continue
    }
  }
}

// Adds what's missing, and leaves any catalog and shared folders as they are. It never reads the
// register, so its refusals quote nothing.
pub fn set_up(path: Path) {
  make_center(path) catch io.Error(error) {
    fail refusal("can't set up the center: {error.reason}")
  }
}

fn make_center(path: Path) {
  claim never uses files except [
    files.read,
    io.Folder.open_or_create,
    take_turn,
    io.Folder.make_folders,
    io.Folder.save_new,
  ]

  // An empty register would forget the requests behind any withdrawal.
  claim before io.Folder.save_new(_, _, _) {
    any io.Folder.list_names(_, listed) returned names {
      listed == store_folder and every name in names { batch_number(name) is none }
    }
  }

  folder = io.Folder.open_or_create(path)
  _lock = take_turn(folder)
  if folder.exists(register_file) { fail refusal("this center is already set up") }
  folder.make_folders(shared_folder)
  folder.make_folders(private_folder, mode: 0o700)
  folder.make_folders(store_folder)
  if folder.list_names(store_folder).any(name => batch_number(name) is not none) {
    fail refusal("the store is in use, so restore {register_file} from a backup")
  }

  if not folder.exists(catalog_file) {
    folder.save_new(catalog_file, catalogs.columns.join(",") + "\n")
  }

  folder.save_new(register_file, encode(Register.new()))
}

// Until the register is read, nobody knows which names to mask. So these refusals quote nothing.
pub fn Center.open(path: Path) -> Center {
  claim never uses files except [files.read, io.Folder.open_to_edit, take_turn]

  {
    folder = io.Folder.open_to_edit(path)
    lock = take_turn(folder)
    register = json.decode_saved<Register>(folder.read(register_file))
    Center { folder, register, lock }
  } catch e {
    fail match e {
      io.Error { reason: :missing, .. } =>
        refusal("there's no {register_file} there. For a new center, run init")
      io.Error(error) => refusal("can't read {register_file}: {error.reason}")
      json.Error(_) => refusal("{register_file} is damaged. Restore it from a backup")
    }
  }
}

pub fn Center.change_register<T: Owned, E>(edit self, change: fn(edit Register) -> T fails E) -> T {
  claim if succeeds {
    any encode(register) returned text {
      identical(register, @register) and io.Folder.save(_, register_file, text.bytes) returned _
    }
  }

  claim before io.Folder.save(_, path, bytes) {
    path == register_file and any encode returned text { bytes == text.bytes }
  }

  claim never uses files except [io.Folder.save, change]

  answer = change(edit @register)
  @folder.save(register_file, encode(@register))
  answer
}

// A run that was cut short may have made a change that can be seen, but that a power cut would
// undo.
pub fn Center.sync_register(self) { @folder.sync(private_folder) }

fn encode(register: Register) -> Text { json.pretty(json.encode(register)) + "\n" }

// The name that the unfinished apply gives to a new file until it's whole.
pub fn Center.draft_name(self) -> Text { ".artkeep-draft{@folder.read_text(unfinished_marker)}" }

// Each folder in the shared folder is an audience's.
pub fn Center.audiences(self) -> List<Text> {
  @folder.list(shared_folder).filter(entry => entry.stat.kind is :folder).map(entry => entry.name)
}

pub fn Center.catalog(self) -> Catalog { Catalog.parse(@folder.read_text(catalog_file)) }
