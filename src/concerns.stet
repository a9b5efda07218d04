// What staff should look at, in the words of a plan's `attention:` lines.
import ./catalogs { Catalog }
import ./decisions { Decision }
import ./files { File, Inventory, place_key }
import ./placeholders
import ./requests { Register, Request, is_same_name, number_of }
import ./tracing { Trace, item_node }

pub fn find_concerns(
  register: Register,
  catalog: Catalog,
  inventory: Inventory,
  traces: [Trace],
  decisions: [Decision],
) -> List<Text> {
  claim points_out_missing(result, register, inventory.files)

  places = inventory.places()
  missing_files(catalog, traces, places)
    + missing_audiences(register, inventory)
    + lasting_named_folders(register, inventory)
    + unchecked_links(register, inventory)
    + store_concerns(decisions, inventory)
    + missing_holds(register, places)
}

// A restricted file that isn't where the catalog says may still be on show under another name.
fn missing_files(catalog: Catalog, traces: [Trace], places: Set<Text>) -> List<Text> {
  var concerns = List<Text>()
  for item in catalog.items {
    node = item_node(item.id)
    if not traces.any(trace => trace.has(node)) { continue }
    for path in item.files {
      if not places.has(place_key(path)) {
        concerns.push("{item.id} is restricted, but its file {path} wasn't found")
      }
    }
  }

  concerns
}

// Each request in force that holds a path with no file has a line of its own.
pub spec fn points_out_missing(concerns: [Text], register: Register, files: [File]) -> Bool {
  every index, request in register.requests {
    every place in request.held.places {
      if request.is_in_force() and not any file in files { file.place == place } {
        has_line_for(index, concerns)
      }
    }
  }
}

spec fn has_line_for(index: Size, concerns: [Text]) -> Bool {
  any concern in concerns { concern.starts_with("request {number_of(index)} holds ") }
}

fn missing_holds(register: Register, places: Set<Text>) -> List<Text> {
  claim every index, request in register.requests {
    every place in request.held.places {
      if request.is_in_force() and not places.has(place) { has_line_for(index, result) }
    }
  }

  var concerns = List<Text>()
  for index, request in register.requests {
    if request.is_in_force() and missing_from(index, request, places) is some(concern) {
      concerns.push(concern)
    }
  }

  concerns
}

// Says how many of the files that a request holds are gone, if any are.
pub fn missing_from(index: Size, request: Request, places: Set<Text>) -> Text? {
  claim (result is none) == every place in request.held.places { places.has(place) }
  claim if result is some(concern) { concern.starts_with("request {number_of(index)} holds ") }

  count = request.count_missing(places)
  if count == 0 { return none }
  files = count.with_noun("file that isn't", "files that aren't")
  "request {number_of(index)} holds {files} in the store"
}

fn missing_audiences(register: Register, inventory: Inventory) -> List<Text> {
  tops = inventory.folders.filter(folder => not folder.has('/'))
  var concerns = List<Text>()
  for index, request in register.requests {
    if request.is_in_force() and request.terms.audiences is :only(listed) {
      for audience in listed {
        if not tops.any(folder => is_same_name(folder, audience)) {
          concerns.push(
            "request {number_of(index)} affects {audience}, which has no folder in shared/"
          )
        }
      }
    }
  }

  concerns
}

fn lasting_named_folders(register: Register, inventory: Inventory) -> List<Text> {
  with_links = inventory.folders_with_links()
  var concerns = List<Text>()
  for folder in placeholders.named_folders(register, inventory) {
    if not folder.has('/') {
      concerns.push("the audience's folder {folder} has a withheld name, so stop sharing it")
    } else if with_links.has(folder) {
      concerns.push(
        "the folder {folder} has a withheld name, but a link or a special file keeps it there"
      )
    }
  }

  concerns
}

fn unchecked_links(register: Register, inventory: Inventory) -> List<Text> {
  if not register.requests.any(request => request.is_in_force()) { return [] }
  inventory.links.map(path => "{path} is a link or a special file, so what it shows wasn't checked")
}

fn store_concerns(decisions: [Decision], inventory: Inventory) -> List<Text> {
  var concerns = inventory.strays.map(path => "{path} doesn't belong in the store")
  if inventory.is_store_exposed {
    concerns.push("private/ is open to every user of this machine")
  }

  for decision in decisions {
    if decision.action is :stuck(obstacle) {
      concerns.push("{decision.file.location()} can't return: {obstacle.reason}")
    }
  }

  concerns
}
