// A center's folder, and the register that's saved in it.
import io
import json
import ./catalogs { Catalog }
import ./files { batch_number, private_folder, shared_folder, store_folder, unfinished_marker }
import ./requests { Register }
import ./screen { Refusal, refusal }

const catalog_file = "catalog.csv"
const register_file = "private/requests.json"

// The tally is an empty file in private/, whose name is this and the number of the center's last
// request. Since the number is in its name, no backup that's copied over private/ can lower it.
const tally_prefix = "last-request-"

fn number_of_tally(name: Str) -> Int? { (try name.strip_prefix(tally_prefix)).to_int() }

// A center that an older version set up has no tally until its register is next saved or synced.
fn last_request(folder: io.Folder) -> Int {
  folder.list_names(private_folder).filter_map(name => number_of_tally(name)).max() else 0
}

// Removes every tally but the one with this number.
fn remove_other_tallies(folder: io.Folder, kept: Int?) {
  claim never uses files except [files.read, io.Folder.remove, io.Folder.sync]

  for name in folder.list_names(private_folder) {
    if number_of_tally(name) is some(number) and number != kept {
      folder.remove("{private_folder}/{name}", durable: false)
    }
  }

  folder.sync(private_folder)
}

// Other runs wait for as long as this is open.
pub type Center { pub readonly folder: io.Folder, pub readonly register: Register, lock: io.Lock }

// If it were told to wait forever, io would log the center's path, which can't be masked yet.
fn take_turn(folder: io.Folder) -> io.Lock {
  claim before io.Folder.lock(_, limit) { limit != forever }

  var wait = 10s
  loop {
    return folder.lock(wait) catch io.Error { reason: :busy, .. } {
      Log.line("artkeep: waiting for another command to finish")
      wait = 24h
      continue
    }
  }
}

// Adds what's missing, and leaves any catalog and shared folders as they are. It never reads the
// register, so its refusals quote nothing.
pub fn set_up(path: Path) {
  make_center(path) catch io.Error(error) {
    fail refusal("can't set up the center: {error.reason}")
  }
}

fn make_center(path: Path) {
  claim never uses files except [
    files.read,
    io.Folder.open_or_create,
    take_turn,
    io.Folder.make_folders,
    io.Folder.save_new,
    remove_other_tallies,
  ]

  // An empty register would forget the requests behind any withdrawal.
  claim before io.Folder.save_new(_, _, _) {
    any io.Folder.list_names(_, listed) returned names {
      listed == store_folder and every name in names { batch_number(name) is none }
    }
  }

  folder = io.Folder.open_or_create(path)
  _lock = take_turn(folder)
  if folder.exists(register_file) { fail refusal("this center is already set up") }
  folder.make_folders(shared_folder)
  folder.make_folders(private_folder, mode: 0o700)
  folder.make_folders(store_folder)
  if folder.list_names(store_folder).any(name => batch_number(name) is not none) {
    fail refusal("the store is in use, so restore {register_file} from a backup")
  }

  if not folder.exists(catalog_file) {
    folder.save_new(catalog_file, catalogs.columns.join(",") + "\n")
  }

  // A lost register's tally has to be gone first, or a crash would leave the new one refused.
  remove_other_tallies(folder, kept: none)
  folder.save_new(register_file, encode(Register.new()))
}

// Until the register is read, nobody knows which names to mask. So these refusals quote nothing.
pub fn Center.open(path: Path) -> Center {
  claim never uses files except [files.read, io.Folder.open_to_edit, take_turn]

  // A request that a backup lacks would be lifted by nobody.
  claim if succeeds {
    any io.Folder.list_names(_, listed) returned names {
      listed == private_folder and every name in names {
        if number_of_tally(name) is some(number) { number <= result.register.requests.size }
      }
    }
  }

  {
    folder = io.Folder.open_to_edit(path)
    lock = take_turn(folder)
    register = json.decode_saved<Register>(folder.read(register_file))
    last = last_request(folder)
    if register.requests.size < last {
      fail refusal(
        "{register_file} is older than this center, whose last request was {last}. "
          + "Restore a newer backup, or see README.md"
      )
    }

    Center { folder, register, lock }
  } catch e {
    fail match e {
      Refusal(refused) => refused
      io.Error { reason: :missing, .. } =>
        refusal("there's no {register_file} there. For a new center, run init")
      io.Error(error) => refusal("can't read {register_file}: {error.reason}")
      json.Error(_) => refusal("{register_file} is damaged. Restore it from a backup")
    }
  }
}

pub fn Center.change_register<T: Owned, E>(edit self, change: fn(edit Register) -> T fails E) -> T {
  claim if succeeds {
    any encode(register) returned text {
      identical(register, @register) and io.Folder.save(_, register_file, text.bytes) returned _
    }
  }

  claim before io.Folder.save(_, path, bytes) {
    path == register_file and any encode returned text { bytes == text.bytes }
  }

  claim before Center.raise_tally(_) { io.Folder.save returned _ }
  claim if succeeds { Center.raise_tally returned _ }
  claim never uses files except [io.Folder.save, change, Center.raise_tally]

  answer = change(edit @register)
  @folder.save(register_file, encode(@register))
  @raise_tally()
  answer
}

// A run that was cut short may have made a change that can be seen, but that a power cut would
// undo.
pub fn Center.sync_register(self) {
  claim before Center.raise_tally(_) { io.Folder.sync(_, private_folder) returned _ }
  claim never uses files except [io.Folder.sync, Center.raise_tally]

  @folder.sync(private_folder)
  @raise_tally()
}

// The register has to be on the disk first, or a crash could leave it looking older than its
// center.
fn Center.raise_tally(self) {
  claim never uses files except [files.read, io.Folder.open_to_write, remove_other_tallies]

  count = @register.requests.size
  if last_request(@folder) >= count { return }
  _ = @folder.open_to_write("{private_folder}/{tally_prefix}{count}")
  remove_other_tallies(@folder, kept: count)
}

fn encode(register: Register) -> Text { json.pretty(json.encode(register)) + "\n" }

// The name that the unfinished apply gives to a new file until it's whole.
pub fn Center.draft_name(self) -> Text { ".artkeep-draft{@folder.read_text(unfinished_marker)}" }

// Each folder in the shared folder is an audience's.
pub fn Center.audiences(self) -> List<Text> {
  @folder.list(shared_folder).filter(entry => entry.stat.kind is :folder).map(entry => entry.name)
}

pub fn Center.catalog(self) -> Catalog { Catalog.parse(@folder.read_text(catalog_file)) }
