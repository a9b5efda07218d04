// Carries out a plan. After a crash each file is in its old place or its new one, or in both if it
// was crossing to another disk, and the next plan finishes the job.
import codec
import file_details
import io
import ./access { Access, access_of, give_or_close }
import ./bookkeeping
import ./centers { Center }
import ./decisions { Action, Decision, has_consent }
import ./files { File, folders_above, shared_folder, store_folder, unfinished_marker }
import ./placeholders { Placeholder }
import ./plans { Plan }
import ./recognition
import ./requests { only_adds_holds }
import ./screen
import ./survey

// A folder that a return has made again. With no `access`, it's open to its owner alone.
pub data Remade { path: Text, access: Access? }

pub data Progress {
  withdrawn: Int = 0,
  returned: Int = 0,
  remade: List<Remade> = [],
  failures: List<Text> = [],
}

// Returns whether the step worked. A file that won't move mustn't leave the others on show.
fn Progress.attempt(edit self, task: Str, step: fn() fails io.Error) -> Bool {
  step() catch e {
    @failures.push("couldn't {task}: {screen.describe(e)}")
    return false
  }

  true
}

spec fn is_planned(plan: Plan, file: File, action: Action) -> Bool {
  any decision in plan.decisions { decision.file == file and decision.action == action }
}

spec fn has_tried_withdrawals(decisions: [Decision]) -> Bool {
  every decision in decisions {
    if decision.action is :withdraw { move(_, decision.file, _) called }
  }
}

spec fn has_tried_returns(decisions: [Decision]) -> Bool {
  every decision in decisions {
    (if decision.action is :restore { restore(_, decision.file, _) called })
      and if decision.action is :drop_spare { drop_spare(_, decision.file) called }
  }
}

spec fn owns_up(progress: Progress) -> Bool {
  not progress.failures.is_empty()
    or (move never failed and restore never failed and drop_spare never failed)
}

pub fn carry_out(take center: Center, plan: Plan) -> Progress {
  proved require identical(plan.register, center.register)

  // The register says what holds a file before that file goes into the store.
  claim before move(saved, _, _) {
    Center.change_register returned _
      and bookkeeping.are_held(plan.decisions, :all_files, saved.register)
  }

  claim before centers.encode(saved) { only_adds_holds(plan.register, saved) }

  // A picture can't shed a withheld name by being moved after this.
  claim before centers.encode(saved) { bookkeeping.are_remembered(plan.decisions, saved) }
  claim if succeeds { Center.change_register returned _ }

  // It does only what was planned.
  claim before move(_, file, root) {
    (root == shared_folder and is_planned(plan, file, :restore))
      or (root.starts_with("private/store/") and is_planned(plan, file, :withdraw))
  }

  claim before drop_spare(_, file) { is_planned(plan, file, :drop_spare) }
  claim before remove_draft(_, draft) { plan.drafts.has(draft) }
  claim before add_placeholder(_, added) { plan.placeholders.to_add().has(added) }
  claim before update_placeholder(_, updated) { plan.placeholders.to_update().has(updated) }
  claim before remove_placeholder(_, path) { plan.placeholders.to_remove.has(path) }
  claim before remove_empty_folder(_, path) { plan.placeholders.folders_to_remove.has(path) }
  claim never uses files except [
    files.read,
    Center.change_register,
    mark_unfinished,
    mark_finished,
    remake_folders,
    finish_folder,
    move,
    drop_spare,
    remove_draft,
    add_placeholder,
    update_placeholder,
    remove_placeholder,
    remove_empty_folder,
    remove_empty_store_folders,
  ]

  // It tries every planned move, and owns up to any that fails.
  claim if succeeds {
    has_tried_withdrawals(plan.decisions) and has_tried_returns(plan.decisions)
  }

  claim if succeeds { owns_up(result) }

  // So too for the placeholders whose words have to go.
  claim if succeeds {
    (every path in plan.placeholders.to_remove { remove_placeholder(_, path) called })
      and every updated in plan.placeholders.to_update() { update_placeholder(_, updated) called }
  }

  claim if succeeds and result.failures.is_empty() {
    remove_placeholder never failed and update_placeholder never failed
  }

  // A file leaves the store only with the consent of every request that held it.
  claim before move(_, file, _) {
    if file.is_stored() { has_consent(file, plan.register.requests) }
  }

  claim before drop_spare(_, file) { has_consent(file, plan.register.requests) }

  folders = survey.access_to_folders(center, bookkeeping.folders_to_note(plan))
  center.change_register((edit register) => {
    bookkeeping.note_folders(plan, edit register, folders)
    recognition.note_planned_words(plan, edit register)
    bookkeeping.hold_files(plan, edit register, :all_files)
    bookkeeping.remember_named_bytes(plan, edit register)
  })

  // While a crash's drafts are still there, the marker has to keep their name.
  if plan.drafts.is_empty() { mark_unfinished(center) }

  var progress = Progress {}
  for draft in plan.drafts {
    _ = progress.attempt("remove {draft}", () => remove_draft(center, draft))
  }

  batch = "{store_folder}/{survey.next_batch(center)}"
  progress.withdraw(center, plan.decisions, batch)
  progress.remove_placeholders(center, plan.placeholders.to_remove)
  for folder in plan.placeholders.folders_to_remove {
    _ = progress.attempt("remove {folder}/", () => remove_empty_folder(center, folder))
  }

  progress.bring_back(center, plan.decisions)
  for placeholder in plan.placeholders.to_add() {
    _ = progress.attempt("add {placeholder.path}", () => add_placeholder(center, placeholder))
  }

  progress.update_placeholders(center, plan.placeholders.to_update())
  for folder in progress.remade.reversed() {
    _ = progress.attempt("finish {folder.path}/", () => finish_folder(center, folder))
  }

  _ = progress.attempt("tidy the store", () => remove_empty_store_folders(center))
  if progress.failures.is_empty() { mark_finished(center) }
  progress
}

fn Progress.withdraw(edit self, center: Center, decisions: [Decision], batch: Str) {
  claim has_tried_withdrawals(decisions)
  claim owns_up(self) and @failures.size >= (old @failures).size

  for decision in decisions {
    if decision.action is not :withdraw { continue }
    file = decision.file
    if @attempt("withdraw {file.path}", () => move(center, file, batch)) { @withdrawn += 1 }
  }
}

fn Progress.bring_back(edit self, center: Center, decisions: [Decision]) {
  claim has_tried_returns(decisions)
  claim owns_up(self) and @failures.size >= (old @failures).size

  var remade = List<Remade>()
  for decision in decisions {
    if not decision.action.leaves_store() { continue }
    file = decision.file
    is_back = @attempt("return {file.path}", () => {
      if decision.action is :drop_spare {
        drop_spare(center, file)
      } else {
        restore(center, file, edit remade)
      }
    })

    if is_back { @returned += 1 }
  }

  @remade = remade
}

fn Progress.remove_placeholders(edit self, center: Center, paths: [Text]) {
  claim every path in paths { remove_placeholder(_, path) called }
  claim not @failures.is_empty() or remove_placeholder never failed
  claim @failures.size >= (old @failures).size

  for path in paths {
    _ = @attempt("remove {path}", () => remove_placeholder(center, path))
  }
}

fn Progress.update_placeholders(edit self, center: Center, updates: [Placeholder]) {
  claim every updated in updates { update_placeholder(_, updated) called }
  claim not @failures.is_empty() or update_placeholder never failed
  claim @failures.size >= (old @failures).size

  for updated in updates {
    _ = @attempt("update {updated.path}", () => update_placeholder(center, updated))
  }
}

fn restore(center: Center, file: File, edit remade: List<Remade>) {
  claim if succeeds { move(_, file, shared_folder) returned _ }

  remake_folders(center, file, edit remade)
  move(center, file, shared_folder)
}

// Drafts get a random name, so that nobody's file is taken for one.
fn mark_unfinished(center: Center) {
  center.folder.save(unfinished_marker, "-{codec.hex(Random.bytes(16))}")
}

fn mark_finished(center: Center) { center.folder.remove(unfinished_marker) }
fn remove_draft(center: Center, location: Str) { center.folder.remove(location) }

// Moves a file to its path below `root`, and never replaces one that's there.
fn move(center: Center, file: File, root: Str) {
  claim never uses files except [
    files.read,
    make_store_folders,
    io.Folder.rename_new,
    io.Folder.remove,
    write_new,
    copy_into,
  ]
  claim before io.Folder.rename_new(_, from, to) {
    to == file.location_in(root) and (from == file.location() or is_own_draft(from))
  }

  claim if succeeds { io.Folder.rename_new(to: file.location_in(root)) returned _ }

  // On the way to another disk, the original goes only once its copy is synced and in place.
  claim before io.Folder.rename_new(_, _, _) {
    after copy_into(_, _) returned _ { io.File.sync returned _ }
  }

  claim before io.Folder.remove(_, path) {
    is_own_draft(path)
      or (path == file.location()
        and copy_into returned _
        and write_new(_, file.location_in(root)) returned _)
  }

  if not file.is_stored() { make_store_folders(center, file, root) }
  from = file.location()
  to = file.location_in(root)
  center.folder.rename_new(from, to) catch io.Error { reason: :cross_device, .. } {
    as_copied = center.folder.stat(from)
    write_new(center, to, original: from, draft => copy_into(draft, center.folder.open(from)))

    // Syncing a large copy takes long enough for someone to save over the original.
    if center.folder.stat(from) != as_copied { fail center.folder.error(from, :changed) }
    center.folder.remove(from)
  }
}

// Unlike io's own saves, this uses a draft whose name the next survey knows. Otherwise a crash
// could leave part of an image in a shared folder for good. The file gets the permissions of
// `original`.
fn write_new(center: Center, location: Str, original: Str?, fill: fn(io.File) fails io.Error) {
  claim never uses files except [
    files.read,
    fill,
    io.Folder.remove,
    io.Folder.create_new,
    io.File.sync,
    io.Folder.rename_new,
  ]
  claim before io.Folder.remove(_, path) { is_own_draft(path) }
  claim before io.Folder.rename_new(_, from, to) {
    to == location and io.Folder.create_new(_, from) returned _ and io.File.sync returned _
  }

  center.folder.rename_new(write_draft(center, location, original, fill), location)
}

// Returns the draft's location.
fn write_draft(
  center: Center,
  location: Str,
  original: Str?,
  fill: fn(io.File) fails io.Error,
) -> Text {
  draft_location = draft_beside(center, location)
  center.folder.remove(draft_location, durable: false)
  draft = center.folder.create_new(draft_location, replacing: original)
  fill(draft)
  draft.sync()
  draft_location
}

fn draft_beside(center: Center, location: Str) -> Text {
  "{location.cut_last('/').0}/{center.draft_name()}"
}

spec fn is_own_draft(location: Str) -> Bool {
  any draft_beside returned draft { draft == location }
}

fn copy_into(draft: io.File, original: io.File) {
  original.fail_if_changed(() => original.read_with(chunk => draft.add(chunk)))

  // Some network disks don't let anyone set a file's time.
  file_details.set_metadata(draft, modified: original.stat().modified) catch io.Error {
    reason: :denied | :unsupported,
    ..,
  } {}
}

// A new folder takes the mode of the one that the file is in, less the umask.
fn make_store_folders(center: Center, file: File, root: Str) {
  claim never uses files except [files.read, io.Folder.make_folders]

  make_folder_like(center, root, source: file.root())
  for folder in reverse folders_above(file.path) {
    make_folder_like(center, "{root}/{folder}", source: "{file.root()}/{folder}")
  }
}

fn make_folder_like(center: Center, folder: Str, source: Str) {
  if center.folder.exists(folder) { return }
  details =
    file_details.metadata_in(center.folder, source) else fail center.folder.error(source, :missing)
  center.folder.make_folders(folder, mode: (details.mode & 0o777) | 0o700)
}

// Makes the folders that a returning file needs, where they're gone.
fn remake_folders(center: Center, file: File, edit remade: List<Remade>) {
  claim never uses files except [files.read, make_folder_like, remake_folder]

  for path in reverse folders_above(file.path) {
    location = "{shared_folder}/{path}"
    if center.folder.exists(location) { continue }

    // Older versions kept no record of a folder, except the mode of its twin in the store.
    known = center.register.folders.get(path)
    twin = "{file.root()}/{path}"
    if known is none and access_of(center.folder.subfolder(twin)).treats_groups_alike() {
      make_folder_like(center, location, source: twin)
    } else {
      wanted = if known is some(folder) { folder.access } else { none }
      is_kept = remake_folder(center, location, wanted)
      remade.push(Remade { path, access: if is_kept { wanted } else { none } })
    }
  }
}

// Returns whether the folder has the access that's wanted. It's made as a draft, so that no crash
// can leave it in place with any other.
fn remake_folder(center: Center, location: Str, wanted: Access?) -> Bool {
  claim never uses files except [
    files.read,
    io.Folder.remove,
    io.Folder.make_folders,
    give_or_close,
    file_details.set_metadata,
    io.Folder.sync,
    io.Folder.rename_new,
  ]
  claim before io.Folder.remove(_, path) { is_own_draft(path) }
  claim before io.Folder.make_folders(_, path) { is_own_draft(path) }
  claim before io.Folder.rename_new(_, from, to) {
    is_own_draft(from)
      and to == location
      and io.Folder.sync returned _
      and any give_or_close(_, given) returned _ { given == wanted }
  }

  draft_location = draft_beside(center, location)
  center.folder.remove(draft_location, durable: false)
  center.folder.make_folders(draft_location, mode: 0o700, durable: false)
  draft = center.folder.subfolder(draft_location)
  is_kept = give_or_close(draft, wanted)
  if is_kept and wanted is some(access) and access.holds_back_owner() {
    file_details.set_metadata(draft, mode: access.mode | 0o700)
  }

  draft.sync()
  center.folder.rename_new(draft_location, location)
  is_kept
}

// Until its files are in it, a folder's owner has every right to it.
fn finish_folder(center: Center, remade: Remade) {
  claim never uses files except [files.read, file_details.set_metadata, io.Folder.sync]

  if remade.access is some(access) and access.holds_back_owner() {
    folder = center.folder.subfolder("{shared_folder}/{remade.path}")
    file_details.set_metadata(folder, mode: access.mode)
    folder.sync()
  }
}

// This is the only way that an artwork's file is deleted, so it looks again at the one that stays.
fn drop_spare(center: Center, spare: File) {
  claim never uses files except [files.read, io.Folder.sync_all, io.Folder.remove]
  claim before io.Folder.remove(_, path) {
    path == spare.location()
      and io.Folder.sync_all returned _
      and any survey.digest_of(_, kept) returned digest {
        kept.path == spare.path and not kept.is_stored() and spare.digest == digest
      }
  }

  kept = File(spare.path, spare.size)
  if survey.digest_of(center, kept) != spare.digest {
    fail center.folder.error(kept.location(), :changed)
  }

  center.folder.sync_all([kept.location()] + folders_above(kept.location()))
  center.folder.remove(spare.location())
}

fn add_placeholder(center: Center, placeholder: Placeholder) {
  location = "{shared_folder}/{placeholder.path}"
  write_new(center, location, original: none, draft => draft.add(placeholder.words))
}

// This is the only way that a shared file is replaced, so it looks again for an edit by staff.
fn update_placeholder(center: Center, placeholder: Placeholder) {
  claim never uses files except [
    files.read,
    write_draft,
    io.File.add,
    io.Folder.rename,
    io.Folder.sync,
  ]
  claim before io.Folder.rename(_, from, to) {
    is_own_draft(from) and io.File.sync returned _ and any io.Folder.read(_, path) returned bytes {
      path == to and placeholder.was is some(words) and bytes == words.bytes
    }
  }

  location = "{shared_folder}/{placeholder.path}"
  was = placeholder.was else panic("only a placeholder that's there is updated")
  written = write_draft(center, location, original: location, draft => draft.add(placeholder.words))
  if center.folder.read(location) != was.bytes { fail center.folder.error(location, :changed) }

  // A durable rename would sync the draft again first, and leave more time for an edit.
  center.folder.rename(written, location, durable: false)
  center.folder.sync(location.cut_last('/').0)
}

fn remove_placeholder(center: Center, path: Str) { center.folder.remove("{shared_folder}/{path}") }

fn remove_empty_folder(center: Center, path: Str) {
  claim never uses files except [files.read, io.Folder.remove_folder_if_empty]

  folder = "{shared_folder}/{path}"
  if not center.folder.remove_folder_if_empty(folder) {
    fail center.folder.error(folder, :not_empty)
  }
}

fn remove_empty_store_folders(center: Center) {
  claim never uses files except [files.read, io.Folder.remove_folder_if_empty]

  for entry in reverse center.folder.walk(store_folder, _ => true) {
    if entry.stat.kind is :folder {
      _ = center.folder.remove_folder_if_empty("{store_folder}/{entry.name}", durable: false)
    }
  }
}
