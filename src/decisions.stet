// Decides what happens to each file. No date comes into it.
import ./files { File, Inventory, folders_above }
import ./requests { Request }
import ./tracing { Trace }

// Why a file stays in the store though no request in force covers it.
pub table Obstacle | reason: Str {
  unexplained      | "no request is known to have put it there"
  place_taken      | "something else is now in its place"
  audience_gone    | "its audience's folder is gone"
  placeholder      | "it has a placeholder's words, so delete it"
}

pub type Action =
  | leave  // it stays shared
  | withdraw
  | keep  // it stays in the store
  | restore
  | drop_spare  // it may return, and the same bytes are already in its place
  | stuck(Obstacle)

// `holders` has the indexes of the requests that cover the file.
pub data Decision { file: File, holders: List<Size>, action: Action }

pub fn Action.leaves_store(self) -> Bool { self is :restore | :drop_spare }

fn covers(request: Request, trace: Trace, file: File) -> Bool {
  request.is_in_force()
    and (request.has_held(file) or trace.has(:place(file.place)))
    and request.affects(file.audience())
}

// Nobody has lifted the request, and it reaches the file and affects its audience.
spec fn is_covered_by(file: File, request: Request, trace: Trace) -> Bool {
  request.lifting is none
    and (request.held.places.has(file.place) or trace.has(:place(file.place)))
    and request.affects(file.audience())
}

spec fn is_covered(file: File, requests: [Request], traces: [Trace]) -> Bool {
  traces.size == requests.size
    and any index, request in requests { is_covered_by(file, request, traces[index]) }
}

pub spec fn are_holders(holders: [Size], file: File, requests: [Request], traces: [Trace]) -> Bool {
  traces.size == requests.size
    and (every holder in holders { holder < requests.size })
    and every index, request in requests {
      holders.has(index) == is_covered_by(file, request, traces[index])
    }
}

pub spec fn follows_requests(decision: Decision, requests: [Request], traces: [Trace]) -> Bool {
  is_restricted = is_covered(decision.file, requests, traces)
  match decision.action {
    :leave => not decision.file.is_stored() and not is_restricted
    :withdraw => not decision.file.is_stored() and is_restricted
    :keep => decision.file.is_stored() and is_restricted
    :restore | :drop_spare | :stuck(_) => decision.file.is_stored() and not is_restricted
  }
}

// Whatever the catalog says, somebody has lifted a request that held the file, and so has somebody
// for every other request that held it from its audience.
pub spec fn has_consent(file: File, requests: [Request]) -> Bool {
  (any request in requests { request.has_held(file) and request.lifting is not none })
    and every request in requests {
      if request.has_held(file) and request.affects(file.audience()) { request.lifting is not none }
    }
}

fn holders_of(file: File, requests: [Request], traces: [Trace]) -> List<Size> {
  require traces.size == requests.size
  claim result.is_empty() == not is_covered(file, requests, traces)
  claim are_holders(result, file, requests, traces)

  var holders = List<Size>()
  for index, request in requests {
    if covers(request, traces[index], file) { holders.push(index) }
  }

  // The first claim follows from the second, and is slow to prove without it.
  prove are_holders(holders, file, requests, traces)
  holders
}

// The files that stay shared or are about to return, by their paths, and the folders that those
// returns need.
data Occupants { files: Map<Text, File> = Map(), folders: Set<Text> = Set() }

fn way_back(file: File, inventory: Inventory, occupants: Occupants) -> Action {
  // It could put a lifted request's notice back on show.
  if file.is_placeholder { return :stuck(:placeholder) }

  if occupants.files.get(file.path) is some(occupant) {
    is_same = file.digest is not none and occupant.digest == file.digest
    return if is_same { :drop_spare } else { :stuck(:place_taken) }
  }

  // The folder may have been renamed or unmounted, and a new one could have other readers.
  if file.audience() is some(top) and not inventory.folders.has(top) {
    return :stuck(:audience_gone)
  }

  is_blocked = inventory.folders.has(file.path)
    or occupants.folders.has(file.path)
    or inventory.links.has(file.path)
    or folders_above(file.path)
      .any(folder => occupants.files.has(folder) or inventory.links.has(folder))
  if is_blocked { :stuck(:place_taken) } else { :restore }
}

fn decide_one(
  file: File,
  requests: [Request],
  traces: [Trace],
  inventory: Inventory,
  occupants: Occupants,
) -> Decision {
  require traces.size == requests.size
  claim result.file == file and follows_requests(result, requests, traces)
  claim are_holders(result.holders, file, requests, traces)
  claim if result.action.leaves_store() { has_consent(file, requests) }

  holders = holders_of(file, requests, traces)
  action: Action = if not file.is_stored() {
    if holders.is_empty() { :leave } else { :withdraw }
  } else if not holders.is_empty() {
    :keep
  } else if requests.any(request => not request.is_in_force() and request.has_held(file)) {
    way_back(file, inventory, occupants)
  } else {
    :stuck(:unexplained)
  }

  Decision { file, holders, action }
}

// Returns a decision for each file, given a trace for each request.
pub fn decide(requests: [Request], traces: [Trace], inventory: Inventory) -> List<Decision> {
  require traces.size == requests.size
  claim result.size == inventory.files.size
  claim every index, decision in result { decision.file == inventory.files[index] }
  claim every decision in result { follows_requests(decision, requests, traces) }
  claim every decision in result {
    are_holders(decision.holders, decision.file, requests, traces)
  }

  claim every decision in result {
    if decision.action.leaves_store() { has_consent(decision.file, requests) }
  }

  var decisions = List<Decision>(), occupants = Occupants {}
  for file in inventory.files {
    decision = decide_one(file, requests, traces, inventory, occupants)
    if decision.action is :leave | :restore { occupants.files[file.path] = file }
    if decision.action is :restore { occupants.folders.extend(folders_above(file.path)) }
    decisions.push(decision)
  }

  decisions
}
