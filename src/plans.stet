// All that has to change for the folders to agree with the requests, and what staff should look at.
part harms

import ./access { Access }
import ./catalogs { Catalog }
import ./concerns { find_concerns, missing_holds, points_out_missing }
import ./decisions { Decision, are_holders, decide, follows_requests, has_consent }
import ./files { Content, File, Inventory, folders_above }
import ./names { Names, Searchable }
import ./placeholders { Placeholder, cover_files_below }
import ./requests { KnownFolder, Label, Register, Request, only_adds_holds }
import ./screen { Refusal }
import ./tracing { Trace, are_same_files, is_trace_of, item_node }

pub type Plan {
  pub readonly register: Register,
  pub readonly decisions: List<Decision>,
  pub readonly placeholders: placeholders.Changes,
  pub readonly concerns: List<Text>,
  pub readonly drafts: List<Text>,
  pub readonly has_unfinished_apply: Bool,
  pub readonly traces: List<Trace>,
}
  claim @traces.size == @register.requests.size
  claim every decision in @decisions {
    follows_requests(decision, @register.requests, @traces)
      and are_holders(decision.holders, decision.file, @register.requests, @traces)
  }
  claim every decision in @decisions {
    if decision.action.leaves_store() { has_consent(decision.file, @register.requests) }
  }
  claim every placeholder in @placeholders.wanted {
    cover_files_below(placeholder.holders, placeholder.path, @decisions)
  }

pub spec fn Plan.files(self) -> [File] { @decisions.map(decision => decision.file) }

// Each request in force has a trace of its own terms.
pub spec fn Plan.is_traced_in(self, catalog: Catalog) -> Bool {
  @traces.size == @register.requests.size and every index, request in @register.requests {
    if request.is_in_force() { is_trace_of(@traces[index], request, catalog, @files()) }
  }
}

pub fn Plan.new<E>(
  register: Register,
  catalog: Catalog,
  take inventory: Inventory,
  digest_of: fn(File) -> Text fails E,
) -> Plan {
  claim if succeeds {
    identical(result.register, register) and result.is_traced_in(catalog)
  }

  claim if succeeds {
    points_out_missing(result.concerns, register, result.files())
  }

  claim if succeeds { are_same_files((old inventory).files, result.files()) }
  claim if succeeds {
    every placeholder in result.placeholders.wanted {
      withheld = Names.of(register.withheld_names())
      not withheld.appear_in(placeholder.path) and not withheld.appear_in(placeholder.words)
    }
  }

  check_works(register, catalog)
  traces = tracing.trace_requests(register.requests, catalog, edit inventory.files, digest_of)
  decisions = decide(register.requests, traces, inventory)
  concerns = find_concerns(register, catalog, inventory, traces, decisions)
  Plan {
    register,
    decisions,
    placeholders: placeholders.plan(register, decisions, inventory),
    concerns,
    drafts: inventory.drafts,
    has_unfinished_apply: inventory.has_unfinished_apply,
    traces,
  }
}

// A stored file is held as soon as it's seen to be covered. A shared one isn't held until it's
// withdrawn, so that staff can still mend a mistake that a preview shows them.
pub type Holding = stored_files | all_files

pub spec fn are_held(decisions: [Decision], holding: Holding, register: Register) -> Bool {
  every decision in decisions {
    if holding is :all_files or decision.file.is_stored() {
      every holder in decision.holders { register.holds(holder, decision.file) }
    }
  }
}

pub fn Plan.remember_holds(self, edit register: Register, holding: Holding) {
  claim are_held(@decisions, holding, register)
  claim only_adds_holds(old register, register)

  for done, decision in @decisions {
    if holding is :stored_files and not decision.file.is_stored() { continue }
    for noted, holder in decision.holders {
      invariant are_held(@decisions[..done], holding, register)
      invariant only_adds_holds(old register, register)
      invariant every earlier in decision.holders[..noted] {
        register.holds(earlier, decision.file)
      }

      register.remember(holder, decision.file)
    }
  }
}

pub spec fn are_remembered(decisions: [Decision], register: Register) -> Bool {
  every request in register.requests { remembers(request, decisions) }
}

// A request in force has the bytes of every file whose path mentions one of its names, whichever
// audience has the file.
spec fn remembers(request: Request, decisions: [Decision]) -> Bool {
  every decision in decisions {
    if request.is_in_force()
        and Names.of(request.terms.scope.names).appear_in(decision.file.path)
        and decision.file.content() is some(content) {
      request.held.contents.has(content)
    }
  }
}

// A file that has been read, and a path that it's at.
data Sighting { path: Searchable, content: Content }

fn sightings_in(decisions: [Decision]) -> List<Sighting> {
  claim every decision in decisions {
    if decision.file.content() is some(content) {
      any seen in result {
        seen.content == content and identical(seen.path, Searchable(decision.file.path))
      }
    }
  }

  decisions.filter_map(decision => {
    content = try decision.file.content()
    Sighting { path: Searchable(decision.file.path), content }
  })
}

pub fn Plan.remember_named_bytes(self, edit register: Register) {
  claim are_remembered(@decisions, register)
  claim only_adds_holds(old register, register)

  sightings = sightings_in(@decisions)
  for index in 0..register.requests.size {
    invariant only_adds_holds(old register, register)
    invariant every earlier in 0..index { remembers(register.requests[earlier], @decisions) }

    if not register.requests[index].is_in_force() { continue }
    names = Names.of(register.requests[index].terms.scope.names)
    named = sightings.filter_map(seen => if names.are_in(seen.path) { seen.content } else { none })
    register.remember_contents(index, named)
  }
}

// The folders that a return may have to make again.
pub fn Plan.folders_to_remember(self) -> Set<Text> {
  var folders = Set.of(@placeholders.folders_to_remove)
  for decision in @decisions {
    if decision.action is not :leave { folders.extend(folders_above(decision.file.path)) }
  }

  folders
}

pub fn Plan.remember_folders(self, edit register: Register, found: Map<Text, Access>) {
  claim identical(register.requests, (old register).requests)

  to_remove = Set.of(@placeholders.folders_to_remove)
  for path, access in found {
    was_removed = to_remove.has(path)
    is_disputed = was_removed and @has_files_of_another_folder(path, access)
    known = KnownFolder { access: if is_disputed { none } else { access }, was_removed }
    register.remember_folder(path, known)
  }
}

// Someone may have made a new folder where one was removed, and its readers mustn't get the old
// one's files.
fn Plan.has_files_of_another_folder(self, path: Str, access: Access) -> Bool {
  earlier = @register.folders.get(path) else return false
  if not earlier.was_removed or earlier.access == access { return false }

  // Files that are missing may be on a disk that isn't mounted.
  files = @decisions.map(decision => decision.file)
  files.any(file => file.is_stored() and file.path.starts_with("{path}/"))
    or not missing_holds(@register, Set.of(files.map(file => file.place))).is_empty()
}

pub fn Plan.has_new_holds_in_store(self) -> Bool {
  claim result or are_held(@decisions, :stored_files, @register)

  var remembered = copy @register
  @remember_holds(edit remembered, :stored_files)
  remembered != @register
}

// Whether an apply would remember any bytes that a preview doesn't save by holding a stored file.
pub fn Plan.has_new_named_bytes(self) -> Bool {
  var previewed = copy @register
  @remember_holds(edit previewed, :stored_files)
  var applied = copy previewed
  @remember_named_bytes(edit applied)
  applied != previewed
}

// Whether an apply would do anything but save the register.
pub fn Plan.has_work(self) -> Bool {
  @has_unfinished_apply
    or not @placeholders.is_empty()
    or @decisions.any(decision => decision.action is :withdraw or decision.action.leaves_store())
}

// Without a work's row there's no telling what its request covers, so nothing is safe to return.
fn check_works(register: Register, catalog: Catalog) {
  works = register.requests
    .filter(request => request.is_in_force())
    .flat_map(request => copy request.terms.scope.works)
  lines = catalog.unknown(works)
    .map(work => "a request covers {work}, so catalog.csv needs a row with that id")
  if not lines.is_empty() { fail Refusal { lines } }
}
