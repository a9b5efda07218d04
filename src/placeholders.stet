// What the public sees where files were withdrawn: a placeholder, and no folder with a withheld
// name.
import ./decisions { Decision }
import ./files { Inventory, audience_of, folders_above }
import ./names { Names, Searchable }
import ./requests { Register }

// Every placeholder is the same, so it says nothing about what was there or who asked.
pub const file_name = "WITHHELD.txt"
pub const sentence = "Some files have been withdrawn from this folder at the community's request.\n"

pub data Changes { to_add: List<Text>, to_remove: List<Text>, folders_to_remove: List<Text> }

pub fn Changes.is_empty(self) -> Bool {
  @to_add.is_empty() and @to_remove.is_empty() and @folders_to_remove.is_empty()
}

pub fn plan(register: Register, decisions: [Decision], inventory: Inventory) -> Changes {
  // No placeholder is added or left where its path or its words have a withheld name.
  claim every path in result.to_add {
    withheld = Names.of(register.withheld_names())
    not withheld.appear_in(path) and not withheld.appear_in(sentence)
  }

  claim every path in inventory.placeholders {
    withheld = Names.of(register.withheld_names())
    if withheld.appear_in(path) or withheld.appear_in(sentence) { result.to_remove.has(path) }
  }

  wanted = wanted_paths(decisions, inventory, Names.of(register.withheld_names()))
  with_links = inventory.folders_with_links()
  Changes {
    to_add: wanted.keys().filter(path => not inventory.placeholders.has(path)),
    to_remove: inventory.placeholders.keys().filter(path => not wanted.has(path)),
    // An audience's own folder stays, since a return never makes one.
    folders_to_remove: named_folders(register, inventory)
      .filter(folder => folder.has('/') and not with_links.has(folder))
      .reversed(),
  }
}

// The folders whose paths have a name that's withheld from their audience, parents first.
pub fn named_folders(register: Register, inventory: Inventory) -> List<Text> {
  in_force = register.requests.filter(request => request.is_in_force())
  withheld = in_force.map(request => Names.of(request.terms.scope.names))
  inventory.folders.keys().filter(folder => {
    text = Searchable(folder)
    for index, request in in_force {
      if withheld[index].are_in(text) and request.affects(audience_of("{folder}/")) { return true }
    }

    false
  })
}

// A withheld file's placeholder goes in the nearest folder that has no withheld name in its path.
fn wanted_paths(decisions: [Decision], inventory: Inventory, withheld: Names) -> Set<Text> {
  claim every path in result {
    not withheld.appear_in(path) and not withheld.appear_in(sentence)
  }

  var wanted = Set<Text>()
  if withheld.appear_in(sentence) { return wanted }

  var folders = copy inventory.folders, taken = copy inventory.links
  for decision in decisions {
    taken.add(decision.file.path)
    if decision.action is :restore { folders.extend(folders_above(decision.file.path)) }
  }

  taken.add_all(folders)
  for decision in decisions {
    if decision.holders.is_empty() { continue }
    for path in candidates(decision.file.path, folders) {
      if wanted.has(path) or not (taken.has(path) or withheld.appear_in(path)) {
        wanted.add(path)
        break
      }
    }
  }

  wanted
}

fn candidates(path: Str, folders: Set<Text>) -> List<Text> {
  if not path.has('/') { return [file_name] }
  folders_above(path).filter(folder => folders.has(folder)).map(folder => "{folder}/{file_name}")
}
