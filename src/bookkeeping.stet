// What a plan adds to the register: the files that its requests hold, the bytes that they remember,
// and who could open the folders that lose files.
import ./access { Access }
import ./decisions { Decision }
import ./files { Content, folders_above }
import ./names { Names, Searchable }
import ./plans { Plan }
import ./requests { KnownFolder, Register, Request, only_adds_holds }

// A stored file is held as soon as it's seen to be covered. A shared one isn't held until it's
// withdrawn, so that staff can still mend a mistake that a preview shows them.
pub type Holding = stored_files | all_files

pub spec fn are_held(decisions: [Decision], holding: Holding, register: Register) -> Bool {
  every decision in decisions {
    if holding is :all_files or decision.file.is_stored() {
      every holder in decision.holders { register.holds(holder, decision.file) }
    }
  }
}

pub fn hold_files(plan: Plan, edit register: Register, holding: Holding) {
  claim are_held(plan.decisions, holding, register)
  claim only_adds_holds(old register, register)

  for done, decision in plan.decisions {
    if holding is :stored_files and not decision.file.is_stored() { continue }
    for noted, holder in decision.holders {
      invariant are_held(plan.decisions[..done], holding, register)
      invariant only_adds_holds(old register, register)
      invariant every earlier in decision.holders[..noted] {
        register.holds(earlier, decision.file)
      }

      register.hold(holder, decision.file)
    }
  }
}

pub fn has_new_holds_in_store(plan: Plan) -> Bool {
  claim result or are_held(plan.decisions, :stored_files, plan.register)

  var remembered = copy plan.register
  hold_files(plan, edit remembered, :stored_files)
  remembered != plan.register
}

pub spec fn are_remembered(decisions: [Decision], register: Register) -> Bool {
  every request in register.requests { remembers(request, decisions) }
}

// A request in force has the bytes of every file whose path mentions one of its names, whichever
// audience has the file.
spec fn remembers(request: Request, decisions: [Decision]) -> Bool {
  every decision in decisions {
    if request.is_in_force()
        and Names.of(request.terms.scope.names).appear_in(decision.file.path)
        and decision.file.content() is some(content) {
      request.held.contents.has(content)
    }
  }
}

// A file that has been read, and a path that it's at.
data Sighting { path: Searchable, content: Content }

fn sightings_in(decisions: [Decision]) -> List<Sighting> {
  claim every decision in decisions {
    if decision.file.content() is some(content) {
      any seen in result {
        seen.content == content and identical(seen.path, Searchable(decision.file.path))
      }
    }
  }

  decisions.filter_map(decision => {
    content = try decision.file.content()
    Sighting { path: Searchable(decision.file.path), content }
  })
}

pub fn remember_named_bytes(plan: Plan, edit register: Register) {
  claim are_remembered(plan.decisions, register)
  claim only_adds_holds(old register, register)

  sightings = sightings_in(plan.decisions)
  for index in 0..register.requests.size {
    invariant only_adds_holds(old register, register)
    invariant every earlier in 0..index { remembers(register.requests[earlier], plan.decisions) }

    if not register.requests[index].is_in_force() { continue }
    names = Names.of(register.requests[index].terms.scope.names)
    named = sightings.filter_map(seen => if names.are_in(seen.path) { seen.content } else { none })
    register.remember_bytes(index, named)
  }
}

// Whether an apply would remember any bytes that a preview doesn't save by holding a stored file.
pub fn has_new_named_bytes(plan: Plan) -> Bool {
  var previewed = copy plan.register
  hold_files(plan, edit previewed, :stored_files)
  var applied = copy previewed
  remember_named_bytes(plan, edit applied)
  applied != previewed
}

// The folders that a return may have to make again.
pub fn folders_to_note(plan: Plan) -> Set<Text> {
  var folders = Set.of(plan.placeholders.folders_to_remove)
  for decision in plan.decisions {
    if decision.action is not :leave { folders.extend(folders_above(decision.file.path)) }
  }

  folders
}

pub fn note_folders(plan: Plan, edit register: Register, found: Map<Text, Access>) {
  claim identical(register.requests, (old register).requests)

  to_remove = Set.of(plan.placeholders.folders_to_remove)
  for path, access in found {
    was_removed = to_remove.has(path)
    is_disputed = was_removed and has_files_of_another_folder(plan, path, access)
    known = KnownFolder { access: if is_disputed { none } else { access }, was_removed }
    register.set_folder(path, known)
  }
}

// Someone may have made a new folder where one was removed, and its readers mustn't get the old
// one's files.
fn has_files_of_another_folder(plan: Plan, path: Str, access: Access) -> Bool {
  earlier = plan.register.folders.get(path) else return false
  if not earlier.was_removed or earlier.access == access { return false }

  // Files that are missing may be on a disk that isn't mounted.
  files = plan.decisions.map(decision => decision.file)
  places = Set.of(files.map(file => file.place))
  files.any(file => file.is_stored() and file.path.starts_with("{path}/"))
    or plan.register.requests.any(request => {
      request.is_in_force() and request.count_missing(places) > 0
    })
}
