// What the public sees where files were withdrawn: a placeholder, and no folder with a withheld
// name. recognition.stet says which of the files that are there already are placeholders.
import ./decisions { Decision }
import ./files { Inventory, audience_of, folders_above }
import ./giveaways { Giveaways }
import ./masks { Maskable }
import ./names { Names, Searchable }
import ./requests { Register }

// Every placeholder begins with this, which says nothing about what was there or who asked.
pub const file_name = "WITHHELD.txt"
pub const sentence = "Some files have been withdrawn from this folder at the community's request.\n"

// One that has to be there after an apply.
pub data Placeholder {
  path: Text,
  holders: List<Size>,  // the indexes of the requests that cover the files that it stands for
  words: Text,
  was: Text?,  // the words that it has now, if it's there already
}

pub data Changes { wanted: List<Placeholder>, to_remove: List<Text>, folders_to_remove: List<Text> }

pub fn Changes.to_add(self) -> List<Placeholder> {
  @wanted.filter(placeholder => placeholder.was is none)
}

pub fn Changes.to_update(self) -> List<Placeholder> {
  claim every placeholder in @wanted {
    if placeholder.was is some(words) { words == placeholder.words or result.has(placeholder) }
  }

  @wanted.filter(placeholder => placeholder.was is some(words) and words != placeholder.words)
}

pub fn Changes.is_empty(self) -> Bool {
  @to_add().is_empty()
    and @to_update().is_empty()
    and @to_remove.is_empty()
    and @folders_to_remove.is_empty()
}

spec fn is_above(path: Str, file_path: Str) -> Bool {
  if file_path.has('/') {
    any folder in folders_above(file_path) { path == path_in(folder) }
  } else {
    path == file_name
  }
}

// Each of these requests covers a file in the placeholder's folder, or below it.
pub spec fn cover_files_below(holders: [Size], path: Str, decisions: [Decision]) -> Bool {
  every holder in holders {
    any decision in decisions {
      decision.holders.has(holder) and is_above(path, decision.file.path)
    }
  }
}

pub fn plan(register: Register, decisions: [Decision], inventory: Inventory) -> Changes {
  // No placeholder is added or left where its path or its words have a withheld name.
  claim every placeholder in result.wanted {
    withheld = Names.of(register.withheld_names())
    not withheld.appear_in(placeholder.path)
      and not withheld.appear_in(sentence)
      and not withheld.appear_in(placeholder.words)
  }

  claim every path, _ in inventory.placeholders {
    withheld = Names.of(register.withheld_names())
    if withheld.appear_in(path) or withheld.appear_in(sentence) { result.to_remove.has(path) }
  }

  // Its words are made from the notices of its own files' requests, and no others.
  claim every placeholder in result.wanted {
    withheld = Names.of(register.withheld_names())
    giveaways = Giveaways.of(register.withheld_names())
    placeholder.words == wording(notices_of(placeholder.holders, register), withheld, giveaways)
      and cover_files_below(placeholder.holders, placeholder.path, decisions)
  }

  // None is overlooked, so one with other words is updated.
  claim every path, words in inventory.placeholders {
    result.to_remove.has(path)
      or any placeholder in result.wanted { placeholder.path == path and placeholder.was == words }
  }

  withheld = Names.of(register.withheld_names())
  giveaways = Giveaways.of(register.withheld_names())
  holders_at = holders_by_path(decisions, inventory, withheld)
  wanted = holders_at.map((path, holders) => {
    words = wording(notices_of(holders, register), withheld, giveaways)
    Placeholder { path, holders, words, was: inventory.placeholders.get(path) }
  })

  with_links = inventory.folders_with_links()
  Changes {
    wanted,
    to_remove: inventory.placeholders.keys().filter(path => not holders_at.has(path)),
    // An audience's own folder stays, since a return never makes one.
    folders_to_remove: named_folders(register, inventory)
      .filter(folder => folder.has('/') and not with_links.has(folder))
      .reversed(),
  }
}

// In order of request.
fn notices_of(holders: [Size], register: Register) -> List<Text> {
  claim every notice in result {
    any holder in holders { register.notice_of(holder) == notice }
  }

  claim every holder in holders {
    if register.notice_of(holder) is some(notice) { result.has(notice) }
  }

  holders.sorted().filter_map(holder => register.notice_of(holder))
}

fn wording(notices: [Text], withheld: Names, giveaways: Giveaways) -> Text {
  claim not withheld.appear_in(result)

  var lines = Set.of<Text>([sentence])
  for notice in notices { lines.add("{giveaways.mask(notice)}\n") }

  // A name's words may also be on different lines.
  withheld.mask(lines.keys().join(""))
}

// The folders whose paths have a name that's withheld from their audience, parents first.
pub fn named_folders(register: Register, inventory: Inventory) -> List<Text> {
  in_force = register.requests.filter(request => request.is_in_force())
  withheld = in_force.map(request => Names.of(request.terms.scope.names))
  inventory.folders.keys().filter(folder => {
    text = Searchable(folder)
    for index, request in in_force {
      if withheld[index].are_in(text) and request.affects(audience_of("{folder}/")) { return true }
    }

    false
  })
}

// A withheld file's placeholder goes in the nearest folder that has no withheld name in its path.
// Returns each one's path, and the requests that cover the files that it stands for.
fn holders_by_path(
  decisions: [Decision],
  inventory: Inventory,
  withheld: Names,
) -> Map<Text, List<Size>> {
  claim every path, _ in result {
    not withheld.appear_in(path) and not withheld.appear_in(sentence)
  }

  claim every path, holders in result { cover_files_below(holders, path, decisions) }

  var wanted = Map<Text, List<Size>>()
  if withheld.appear_in(sentence) { return wanted }

  var folders = copy inventory.folders, taken = copy inventory.links
  for decision in decisions {
    taken.add(decision.file.path)
    if decision.action is :restore { folders.extend(folders_above(decision.file.path)) }
  }

  taken.add_all(folders)
  for decision in decisions {
    if decision.holders.is_empty() { continue }
    for path in candidates(decision.file.path, folders) {
      if wanted.has(path) or not (taken.has(path) or withheld.appear_in(path)) {
        edit holders = wanted.get_or_insert(path, [])
        for holder in decision.holders { holders.push_unique(holder) }
        break
      }
    }
  }

  wanted
}

fn candidates(path: Str, folders: Set<Text>) -> List<Text> {
  claim every candidate in result { is_above(candidate, path) }

  if not path.has('/') { return [file_name] }
  folders_above(path).filter(folder => folders.has(folder)).map(folder => path_in(folder))
}

fn path_in(folder: Str) -> Text { "{folder}/{file_name}" }
